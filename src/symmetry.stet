// The patterns, each of which is a choice of turns, a mirror and slides.
//
// Dots that a pattern carries onto one another are *twins*. One of each set of twins is their
// *home*. A picture stores paint only at homes, so twins have no way to disagree.
part symmetry_proof

import ./grid { Coordinate, Dot }

// How many dots a border or a wallpaper goes before it repeats.
const tile = 16
const half_tile = tile / 2

// Turns are about the center of the sheet.
pub type Turns = no_turns | halves | quarters

pub type Mirror =
  | no_mirror
  | left_right
  | top_bottom
  | glide           // flips top and bottom, and moves half a tile across
  | diagonal_glide  // flips top and bottom, and moves half a tile across and down

pub type Slides =
  | no_slides
  | row
  | rows
  | staggered  // rows, with another copy in the middle of every four

pub type Family = rosette | border | wallpaper

// These are all seven kinds of border, and all twelve kinds of wallpaper that fit square dots.
pub table Pattern | title: Str    | turns: Turns | mirror: Mirror  | slides: Slides {
  flower          | "Flower"      | :quarters    | :left_right     | :no_slides
  pinwheel        | "Pinwheel"    | :quarters    | :no_mirror      | :no_slides
  brooch          | "Brooch"      | :halves      | :left_right     | :no_slides
  swirl           | "Swirl"       | :halves      | :no_mirror      | :no_slides
  butterfly       | "Butterfly"   | :no_turns    | :left_right     | :no_slides
  lace            | "Lace"        | :halves      | :left_right     | :row
  garland         | "Garland"     | :halves      | :glide          | :row
  rope            | "Rope"        | :halves      | :no_mirror      | :row
  crowns          | "Crowns"      | :no_turns    | :left_right     | :row
  lakeside        | "Lakeside"    | :no_turns    | :top_bottom     | :row
  vine            | "Vine"        | :no_turns    | :glide          | :row
  parade          | "Parade"      | :no_turns    | :no_mirror      | :row
  tiles           | "Tiles"       | :quarters    | :left_right     | :rows
  basket          | "Basket"      | :quarters    | :diagonal_glide | :rows
  windmills       | "Windmills"   | :quarters    | :no_mirror      | :rows
  trellis         | "Trellis"     | :halves      | :left_right     | :staggered
  windows         | "Windows"     | :halves      | :left_right     | :rows
  waves           | "Waves"       | :halves      | :glide          | :rows
  herringbone     | "Herringbone" | :halves      | :diagonal_glide | :rows
  ribbons         | "Ribbons"     | :halves      | :no_mirror      | :rows
  scales          | "Scales"      | :no_turns    | :left_right     | :staggered
  tulips          | "Tulips"      | :no_turns    | :left_right     | :rows
  leaves          | "Leaves"      | :no_turns    | :glide          | :rows
  meadow          | "Meadow"      | :no_turns    | :no_mirror      | :rows
}

pub fn Pattern.family(self) -> Family {
  match @slides {
    :no_slides => :rosette
    :row => :border
    :rows | :staggered => :wallpaper
  }
}

// Returns the twin that stands for `dot` and all its other twins.
pub fn Pattern.home(self, dot: Dot) -> Dot {
  earlier(@first_turned(dot), @first_turned(reflect(@mirror, dot)))
}

fn Pattern.first_turned(self, dot: Dot) -> Dot {
  match @turns {
    :no_turns => first_slid(@slides, dot)
    :halves => first_half_turned(@slides, dot)
    :quarters =>
      earlier(first_half_turned(@slides, dot), first_half_turned(@slides, quarter_turn(dot)))
  }
}

fn first_half_turned(slides: Slides, dot: Dot) -> Dot {
  earlier(first_slid(slides, dot), first_slid(slides, half_turn(dot)))
}

fn first_slid(slides: Slides, dot: Dot) -> Dot {
  match slides {
    :no_slides => dot
    :row => Dot { x: into_tile(dot.x), y: dot.y }
    :rows => Dot { x: into_tile(dot.x), y: into_tile(dot.y) }
    :staggered => earlier(
      Dot { x: into_tile(dot.x), y: into_tile(dot.y) },
      Dot { x: into_tile(dot.x + half_tile), y: into_tile(dot.y + half_tile) },
    )
  }
}

fn half_turn(dot: Dot) -> Dot { Dot { x: -dot.x, y: -dot.y } }

fn quarter_turn(dot: Dot) -> Dot { Dot { x: -dot.y, y: dot.x } }

// Only patterns that slide have a glide, so a glide may wrap to stay on the sheet.
fn reflect(mirror: Mirror, dot: Dot) -> Dot {
  match mirror {
    :no_mirror => dot
    :left_right => Dot { x: -dot.x, y: dot.y }
    :top_bottom => Dot { x: dot.x, y: -dot.y }
    :glide => Dot { x: into_tile(dot.x + half_tile), y: -dot.y }
    :diagonal_glide => Dot { x: into_tile(dot.x + half_tile), y: into_tile(half_tile - dot.y) }
  }
}

// Slides a coordinate into the tile at the center of the sheet.
fn into_tile(coordinate: Int) -> Coordinate { (coordinate + half_tile).floor_mod(tile) - half_tile }

fn earlier(a: Dot, b: Dot) -> Dot {
  if a.index() <= b.index() { a } else { b }
}
