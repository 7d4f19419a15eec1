import ./choices { Choice }
import ./samples { piece_file, record_after }

const every_kind: List<Choice> = [
  :change_length,
  :stroke(:right),
  :paint(:gold),
  :lift_pen,
  :stroke(:down),
  :stroke(:left),
  :undo,
  :switch_to(:vine),
]

test "any record reads back as it was written" (record: Record) {
  expect decode(record.encode()) == record
}

test "a file has the pattern, the marks, what was undone, the pen and the length" {
  piece = (decode(record_after(every_kind).encode()) else panic("it can't be read")).version.piece
  expect piece.drawing.pattern is :vine and piece.drawing.undone is [:travel(_)]
  expect piece.drawing.marks is [:line(_), :fill(_, :gold), :travel(_)]
  expect not piece.is_pen_down and piece.length is :long
}

test "a file that's cut short, added to or changed in any byte isn't a piece" {
  file = record_after(every_kind).encode()
  expect decode(concat([file, "\n"])) is none and decode("hello") is none
  for at in 0..file.size {
    var damaged = copy file
    damaged[at] ^= 1
    expect decode(damaged) is none and decode(file[..at]) is none
  }
}

test "a file that the first build with a shelf wrote still opens" {
  body = "c5205e508278d1e6e8e0824006b2ae8365259ca2c5b50183200714865fe160c0d95161c1fc01a5028badf8b2"
    + "00000100020003000400c0d9e21ea547ecc27b6406"
  expect decode(piece_file(body))?.version.piece == record_after([:stroke(:right)]).version.piece
}
