// Chooses the names of new tables.
import big { Nat }

// A name can have more digits than any machine integer holds.
pub type Numbering { highest: Nat }

// The first name is 000001.sst, unless some are avoided.
pub fn Numbering.new() -> Numbering { Numbering { highest: Nat.zero() } }

// Returns none unless the name has the form DIGITS.sst.
pub fn digits_of(name: Str) -> Str? {
  digits = try name.strip_suffix(".sst")
  if digits.is_empty() or not digits.bytes.all(byte => byte.is_digit()) { return none }
  digits
}

// If this name has the form DIGITS.sst, all new names will have higher numbers.
pub fn Numbering.avoid(edit self, name: Str) {
  digits = digits_of(name) else return
  number = Nat.parse_decimal(digits, max_digits: digits.size) else panic("they're all digits")
  if number.compare(@highest) > 0 { @highest = number }
}

pub fn Numbering.next_name(edit self) -> Text {
  @highest = @highest.add(Nat.from_u64(1))
  "{@highest.decimal().pad_start(6, '0')}.sst"
}
