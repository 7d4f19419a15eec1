// A piece, which is all that a painter needs to go on another day, and the bytes of its file.
import bytes { Bytes }
import crc
import ./drawing { Drawing }

// Every length is even, so that slanting lines always cross on a dot.
pub table Length | steps: Size {
  short          | 2
  medium         | 4
  long           | 8
}

// The pen's place follows from the drawing's marks.
pub data Piece { drawing: Drawing, is_pen_down: Bool, length: Length }

// A piece as one change left it.
pub data Version { piece: Piece, changed: Moment }

// What a piece's file holds.
pub data Record { version: Version }

pub Record is Bytes { is_saved = true }

// A file is this line, a checksum of the rest, and the record.
pub const heading = "Gentle Pattern Painter piece\n"

pub fn Record.encode(self) -> List<u8> {
  body = bytes.encode(self)
  concat([heading, crc.crc32(0, body).be_bytes(), body])
}

// Returns none unless the file is a whole, undamaged piece.
pub fn decode(file: [u8]) -> Record? {
  rest = try file.strip_prefix(heading)
  checksum = try rest.be32(0)
  body = rest[4..]
  if crc.crc32(0, body) == checksum { bytes.try_decode<Record>(body) } else { none }
}
