// Color the rest, by the real main's keys and screen.
import server/scenarios { HostProcess, becomes_true }
import ./art
import ./dots { ink_shade, painted }
import ./grid
import ./picture { Color }
import ./scene {
  bottom_line, dots_on_card, dots_shown, finish, pieces, play, shows, start, type_keys, visit,
}

// The color and the number of dots of each shape in the piece that's kept, from the center outward.
fn shapes() -> List<(Color, Int)> {
  [kept] = pieces() else panic("there should be one piece")
  sheet = kept.drawing.picture()
  sheet.spots().map(spot => {
    :wash(color) = sheet.at(spot) else panic("it's in a shape")
    homes = Set.of(sheet.shape_at(spot))
    (color, Int(grid.dots.count(dot => homes.has(sheet.pattern.home(dot)))))
  })
}

fn colors() -> List<Color> { shapes().map(((color, _)) => color) }

fn on_card(color: Color) -> Int { dots_on_card(art.shade(color)) }

// The color page also has a sample of each color, which is as large as 12 dots.
fn in_picture(table: HostProcess, color: Color) -> Int { dots_shown(table, art.shade(color)) - 12 }

test "one key colors a triangle and the background" with scenarios {
  play(() => {
    visit("6 6 2 2 7 7 c a")
    expect on_card(:gold) == 168 and on_card(:rose) == 1392 and dots_on_card(ink_shade) == 121
  })
}

test "one undo takes back three colors, and one redo brings them back" with scenarios {
  play(() => {
    table = start()
    type_keys(table, "6 e 3 9 e 3 e 2 e 1 c a")
    expect shapes() == [(:gold, 452), (:rose, 452), (:sky, 544)]
    type_keys(table, "u")
    expect colors() == [:paper, :paper, :paper] and painted(pieces()[0].drawing, :ink).size == 233
    type_keys(table, "r")
    expect shapes() == [(:gold, 452), (:rose, 452), (:sky, 544)]
    finish(table)
  })
}

test "colors that I picked stay, and undo goes to the first shape that was bare" with scenarios {
  play(() => {
    table = start()
    type_keys(table, "6 e 3 9 e 3 e 2 e 1 c 1 a")
    expect colors() == [:rose, :gold, :sky]
    type_keys(table, "u 8")
    expect colors() == [:rose, :violet, :paper]
    type_keys(table, "a")
    expect colors() == [:rose, :violet, :gold]
    finish(table)
  })
}

test "ten shapes are colored from the center, and the third stays chosen" with scenarios {
  play(() => {
    table = start()
    type_keys(table, "e 9 3 2 7 6 9 4 3 1 4 c n n a")
    var expected: List<(Color, Int)> = [
      (:gold, 324),
      (:rose, 72),
      (:sky, 24),
      (:leaf, 84),
      (:violet, 24),
      (:apricot, 72),
      (:teal, 24),
      (:poppy, 24),
      (:gold, 64),
      (:rose, 544),
    ]
    expect shapes() == expected
    type_keys(table, "0")
    expected[2] = (:paper, 24)
    expect shapes() == expected
    finish(table)
  })
}

test "a cleared shape is bare, and with none bare, redo still works" with scenarios {
  play(() => {
    table = start()
    type_keys(table, "6 6 2 2 7 7 c 7 n 8 0 a")
    expect shapes() == [(:sky, 168), (:gold, 1392)]
    type_keys(table, "2 u a")
    expect bottom_line(table) == "Every shape has a color already."
    type_keys(table, "r")
    expect shapes() == [(:sky, 168), (:poppy, 1392)]
    finish(table)
  })
}

test "the light shows Color the rest, and either switch picks it a round later" with scenarios {
  switch = each("_", "\r")
  play(() => {
    table = start()
    type_keys(table, "6 6 2 2 7 7 c {switch}")
    expect becomes_true(30s, () => shows(table, "> Color the rest"))
    expect in_picture(table, :gold) == 168 and in_picture(table, :rose) == 1392
    expect dots_shown(table, ink_shade) == 121
    expect becomes_true(3s, () => shows(table, "> Undo"))
    expect colors() == [:paper, :paper] and in_picture(table, :gold) == 0
    expect becomes_true(30s, () => shows(table, "> Color the rest"))
    type_keys(table, switch)
    expect shapes() == [(:gold, 168), (:rose, 1392)] and shows(table, "> Next shape")
    finish(table)
  })
}

test "a wallpaper's shapes are colored across its seams" with scenarios {
  play(() => {
    table = start()
    type_keys(table, "p \t \t \t \r \r")
    expect shows(table, "Tiles wallpaper")
    type_keys(table, "6 6 3 2 c a")
    finish(table)
    expect [on_card(:gold), on_card(:rose), on_card(:sky), dots_on_card(ink_shade)]
      == [684, 216, 196, 585]
  })
}

test "the key does nothing on the drawing page, and a blank sheet turns gold" with scenarios {
  play(() => {
    table = start()
    before = scene.frame(table).text()
    type_keys(table, "a")
    expect scene.frame(table).text() == before and pieces().is_empty()
    type_keys(table, "c a d 6")
    finish(table)
    expect on_card(:gold) == 1664 and dots_on_card(ink_shade) == 17
  })
}

test "Color the rest is still one step for undo and redo on another day" with scenarios {
  play(() => {
    visit("6 e 3 9 e 3 e 2 e 1 c a")
    visit("1 u")
    expect colors() == [:paper, :paper, :paper]
    visit("1 r")
    expect colors() == [:gold, :rose, :sky]
  })
}
