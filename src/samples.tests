// What many tests start from or compare with: the table that some choices leave, with no keys.
import codec
import ./app { App }
import ./art
import ./choices { Choice }
import ./grid { Direction }
import ./piece { Record, Version }

// How long a disk, a terminal or a choice holds the table up.
pub type StallMs = Int where 1 <= it <= 10_000

pub type Hops = Int where 0 <= it <= 3

// A new table, once it has carried out these choices.
pub fn after(chosen: [Choice]) -> App {
  var state = App.new()
  for choice in chosen { state.choose(choice) }
  state
}

pub fn strokes(directions: [Direction]) -> List<Choice> {
  directions.map(direction => Choice.stroke(direction))
}

pub fn card_after(chosen: [Choice]) -> Text { art.card(after(chosen).drawing.picture()) }

pub fn record_after(chosen: [Choice], changed: Moment = Moment.epoch()) -> Record {
  Record { version: Version { piece: after(chosen).piece(), changed } }
}

// Draws two kinds of triangle around the center, and opens the color page on the inner kind.
pub const star: List<Choice> = strokes([
  :right,
  :right,
  :down,
  :down,
  :up_left,
  :up_left,
  :down_right,
  :up_right,
]) + [:open(:color)]

// A piece's file, from all that follows its heading.
pub fn piece_file(hex: Str) -> List<u8> {
  concat(["Gentle Pattern Painter piece\n", codec.from_hex(hex) else panic("it's hex")])
}
