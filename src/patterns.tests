// Checks that each pattern is what its name and its caption say. The claims take the Pattern table
// as given, so these tests measure each pattern from its twins, and don't read the table's columns.
import extra/tui
import ./grid { Dot }
import ./samples { after }
import ./screen
import ./symmetry { Pattern }

type Repeats = nowhere | across | all_over | staggered

// The textbook's rosettes, borders and wallpapers, under their usual symbols. Mirrors and glides
// are drawn as their lines, and a glide is only listed for a direction that has no mirror.
table Kind | title: Str    | turns: Int | mirrors: Str | glides: Str | repeats: Repeats {
  d4       | "Flower"      | 4          | `|-\/`       | ""          | :nowhere
  c4       | "Pinwheel"    | 4          | ""           | ""          | :nowhere
  d2       | "Brooch"      | 2          | "|-"         | ""          | :nowhere
  c2       | "Swirl"       | 2          | ""           | ""          | :nowhere
  d1       | "Butterfly"   | 1          | "|"          | ""          | :nowhere
  p2mm     | "Lace"        | 2          | "|-"         | ""          | :across
  p2mg     | "Garland"     | 2          | "|"          | "-"         | :across
  p211     | "Rope"        | 2          | ""           | ""          | :across
  p1m1     | "Crowns"      | 1          | "|"          | ""          | :across
  p11m     | "Lakeside"    | 1          | "-"          | ""          | :across
  p11g     | "Vine"        | 1          | ""           | "-"         | :across
  p111     | "Parade"      | 1          | ""           | ""          | :across
  p4m      | "Tiles"       | 4          | `|-\/`       | ""          | :all_over
  p4g      | "Basket"      | 4          | `\/`         | "|-"        | :all_over
  p4       | "Windmills"   | 4          | ""           | ""          | :all_over
  cmm      | "Trellis"     | 2          | "|-"         | ""          | :staggered
  pmm      | "Windows"     | 2          | "|-"         | ""          | :all_over
  pmg      | "Waves"       | 2          | "|"          | "-"         | :all_over
  pgg      | "Herringbone" | 2          | ""           | "|-"        | :all_over
  p2       | "Ribbons"     | 2          | ""           | ""          | :all_over
  cm       | "Scales"      | 1          | "|"          | ""          | :staggered
  pm       | "Tulips"      | 1          | "|"          | ""          | :all_over
  pg       | "Leaves"      | 1          | ""           | "-"         | :all_over
  p1       | "Meadow"      | 1          | ""           | ""          | :all_over
}

// Takes (x, y) to (xx * x + xy * y, yx * x + yy * y).
data Move { xx: Int = 0, xy: Int = 0, yx: Int = 0, yy: Int = 0 }

fn Move.of(self, x: Int, y: Int) -> (Int, Int) { (@xx * x + @xy * y, @yx * x + @yy * y) }

const flips: [(Char, Move); 4] = [
  ('|', Move { xx: -1, yy: 1 }),
  ('-', Move { xx: 1, yy: -1 }),
  ('\\', Move { xy: 1, yx: 1 }),
  ('/', Move { xy: -1, yx: -1 }),
]

// No mirror or turn of any pattern leaves these where they are, or takes one to another.
const probes: [Dot; 3] = [Dot { x: 3, y: 1 }, Dot { x: -1, y: 2 }, Dot { x: 2, y: -3 }]

// Returns each shift of up to a tile that, after the move, carries dots onto their twins.
fn shifts(pattern: Pattern, move: Move) -> List<(Int, Int)> {
  var found = List<(Int, Int)>()
  for down in -16..=16 {
    for across in -16..=16 {
      fits = probes.all(dot => {
        (x, y) = move.of(dot.x, dot.y)
        grid.dot_at(x + across, y + down) is some(to) and pattern.home(to) == pattern.home(dot)
      })

      if fits { found.push((across, down)) }
    }
  }

  found
}

fn turns(pattern: Pattern) -> Int {
  if shifts(pattern, Move { xy: -1, yx: 1 }).has((0, 0)) { return 4 }
  if shifts(pattern, Move { xx: -1, yy: -1 }).has((0, 0)) { 2 } else { 1 }
}

// A mirror is a flip that undoes itself. A glide moves on each time.
fn mirrors_and_glides(pattern: Pattern) -> (Text, Text) {
  var mirrors = "", glides = ""
  for (line, flip) in flips {
    found = shifts(pattern, flip)
    if found.any(((x, y)) => flip.of(x, y) == (-x, -y)) {
      mirrors.push_char(line)
    } else if not found.is_empty() {
      glides.push_char(line)
    }
  }

  (mirrors, glides)
}

fn repeats(pattern: Pattern) -> Repeats? {
  slides = shifts(pattern, Move { xx: 1, yy: 1 }).filter(((x, y)) => x >= 0 and y >= 0)
  if slides == [(0, 0)] { return :nowhere }
  if slides == [(0, 0), (16, 0)] { return :across }
  if slides == [(0, 0), (16, 0), (0, 16), (16, 16)] { return :all_over }
  if slides == [(0, 0), (16, 0), (8, 8), (0, 16), (16, 16)] { :staggered } else { none }
}

fn titled(title: Str) -> Pattern {
  Pattern.all.first_where(pattern => pattern.title == title) else panic("there's no {title}")
}

test "each pattern has the turns, mirrors, glides and slides of its kind, and no others" {
  kind = each(Kind.all)
  pattern = titled(kind.title)
  (mirrors, glides) = mirrors_and_glides(pattern)
  expect turns(pattern) == kind.turns and repeats(pattern) == kind.repeats
  expect mirrors == kind.mirrors and glides == kind.glides
}

expect Set.of(Kind.all.map(kind => titled(kind.title))).size == Pattern.all.size

test "each pattern's heading and caption describe its kind" {
  kind = each(Kind.all)
  family = match kind.repeats {
    :nowhere => "rosette"
    :across => "border"
    :all_over | :staggered => "wallpaper"
  }

  var parts = List<Text>()
  if kind.turns > 1 { parts.push("{kind.turns} turns") }

  // A glide and a turn can make a mirror, which the caption then leaves out.
  if kind.glides != "" { parts.push("glide") } else if kind.mirrors != "" { parts.push("mirror") }
  if kind.repeats is not :nowhere { parts.push("slides") }

  var frame = tui.Frame.new((78, 24))
  screen.draw(edit frame, after([:switch_to(titled(kind.title))]))
  lines = frame.text().lines()
  expect lines[1].trim_end().ends_with("   {kind.title} {family}")
  expect lines[2].trim_end().ends_with("   {parts.join(", ")}")
}
