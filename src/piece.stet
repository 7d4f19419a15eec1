// A piece, which is all that a painter needs to go on another day, and the bytes of its file.
import bytes { Bytes }
import crc
import sha256
import ./drawing { Drawing }

// Every length is even, so that slanting lines always cross on a dot.
pub table Length | steps: Size {
  short          | 2
  medium         | 4
  long           | 8
}

// The pen's place follows from the drawing's marks.
pub data Piece { drawing: Drawing, is_pen_down: Bool, length: Length }

// A piece as one change left it.
pub data Version { piece: Piece, changed: Moment }

// A card's name isn't enough to know it by, since one that's given away frees its number.
pub data CardNote { name: Text, digest: [u8; 32] }

pub fn CardNote.of(name: Str, text: Str) -> CardNote {
  CardNote { name, digest: sha256.sha256(text) }
}

pub fn CardNote.is_of(self, text: Str) -> Bool { @digest == sha256.sha256(text) }

// What a piece's file holds. Its last card is outside the version, since a card isn't a change.
pub data Record { version: Version, card: CardNote? = none }

pub Record is Bytes { is_saved = true }

// A file is this line, a checksum of the rest, and the record.
pub const heading = "Gentle Pattern Painter piece\n"

pub fn Record.encode(self) -> List<u8> {
  body = bytes.encode(self)
  concat([heading, crc.crc32(0, body).be_bytes(), body])
}

// Returns none unless the file is a whole, undamaged piece.
pub fn decode(file: [u8]) -> Record? {
  claim if result is not none { file.starts_with(heading) }

  rest = try file.strip_prefix(heading)
  checksum = try rest.be32(0)
  body = rest[4..]
  if crc.crc32(0, body) == checksum { bytes.try_decode<Record>(body) } else { none }
}

pub fn a_record_reads_back(record: Record) -> Bool {
  claim result

  decode(record.encode()) == record
}
