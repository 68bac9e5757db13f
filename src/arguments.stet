// Values that the command line writes in a notation of their own.
import settings
import system
import ./entries { Key }
import ./notation

pub data KeyArgument { bytes: Key }

pub KeyArgument is Shown, FromText {
  misfit = `must be a key, with %XX for any quote or percent sign, or "" if it's empty`

  fn text(self) -> Text { notation.word(@bytes) }

  fn read(text: Str) -> KeyArgument? {
    KeyArgument { bytes: try notation.parse_word(system.raw_name_bytes(text)) }
  }
}

// Returns the first word after an --omit that looks like a table's name. This goes by the words as
// they were typed, since a forgotten key often leaves a command line that can't be parsed.
pub fn file_given_as_key(words: [Text]) -> Text? {
  if words.first() != "compact" and words.first() != "explain" { return none }
  var keys_to_come = 0
  for word in words {
    if keys_to_come > 0 {
      if word.ends_with(".sst") { return word }
      keys_to_come -= 1
    } else if word == "--omit" {
      keys_to_come = 2
    } else if word == "--" {
      break
    }
  }

  none
}

pub data SizeArgument { bytes: Int }

pub SizeArgument is Shown, FromText {
  misfit = "must be a size of at least one byte, such as 4096, 512K or 64M"

  fn text(self) -> Text { "{@bytes}" }

  fn read(text: Str) -> SizeArgument? {
    bytes = try settings.SizeBase.binary.parse_size(text)
    if bytes >= 1 { SizeArgument { bytes } } else { none }
  }
}
