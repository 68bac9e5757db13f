// Values that the command line writes in a notation of their own.
import settings
import system
import ./entries { Key }
import ./notation

pub data KeyArgument { bytes: Key }

pub KeyArgument is Shown, FromText {
  misfit = `must be a key, with %XX for any quote or percent sign, or "" if it's empty`

  fn text(self) -> Text { notation.word(@bytes) }

  fn read(text: Str) -> KeyArgument? {
    KeyArgument { bytes: try notation.parse_word(system.raw_name_bytes(text)) }
  }
}

pub data SizeArgument { bytes: Int }

pub SizeArgument is Shown, FromText {
  misfit = "must be a size of at least one byte, such as 4096, 512K or 64M"

  fn text(self) -> Text { "{@bytes}" }

  fn read(text: Str) -> SizeArgument? {
    bytes = try settings.SizeBase.binary.parse_size(text)
    if bytes >= 1 { SizeArgument { bytes } } else { none }
  }
}
