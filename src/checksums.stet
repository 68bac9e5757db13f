// A size that no checksum has vouched for yet may be wrong by gigabytes. So the part of the file
// that it belongs to is checked a piece at a time, before that much is loaded.
must not panic

import crc
import io
import ./blocks { Damage }

// This much can be loaded on trust.
pub const piece_size = 65_536

pub fn confirm(file: io.File, offset: Size, size: Size, checksum: u32) fails Damage | io.Error {
  var found: u32 = 0
  for done in 0..size by piece_size {
    piece =
      file.read_exact(offset + done, min(piece_size, size - done)) else fail file.error(:changed)
    found = crc.crc32c(found, piece)
  }

  if found != checksum { fail Damage.bad_checksum }
}
