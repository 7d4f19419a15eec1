// Going on with a piece another day, by the real main's keys and screen.
import io
import tasks
import zone
import server/scenarios { HostProcess, read_file, read_file_bytes, remove_file, write_file }
import ./art
import ./choices { Choice }
import ./dots { ink_shade, painted }
import ./grid { Dot }
import ./picture { Color }
import ./piece { decode }
import ./samples { after, card_after, piece_file }
import ./scene {
  bottom_line, card_count, dots_shown, finish, kill, names_in, pieces, play, shows, start, titles,
  type_keys, visit,
}

fn todays_flower() -> Text { zone.format("Flower, %-d %b", Clock.now()) }

// The pen hides some dots on the drawing page, so these are counted on the menu.
fn dots_on_table(table: HostProcess, shade: u8) -> Int {
  expect shows(table, "the pen")
  type_keys(table, "m")
  dots = dots_shown(table, shade)
  type_keys(table, "d")
  dots
}

// The mat around the sheet has the color of bare paper.
const mat_dots = 4 * (grid.side + 1)

fn washes_on_table(table: HostProcess, colors: [Color]) -> List<Int> {
  colors.map(color => dots_on_table(table, art.shade(color)))
}

// The one wash that each piece on the page shows when it's lit, from a light that's on the first.
fn colors_listed(table: HostProcess) -> List<Color> {
  List.filled_by(titles(table).count(title => title.contains("Flower")), _ => {
    color = Color.all.max_by(color => dots_shown(table, art.shade(color))) else panic("it has some")
    type_keys(table, "\t")
    color
  })
}

test "a colored piece comes back with its undo, its redo and its own twins" with scenarios {
  gold = art.shade(:gold)
  play(() => {
    visit("6 6 2 2 7 7 c 4")
    table = start()
    expect titles(table) == ["> {todays_flower()}", "New sheet", "Menu"]
    expect dots_shown(table, gold) == 168
    type_keys(table, "_ u")
    expect dots_on_table(table, gold) == 0
    type_keys(table, "r")
    expect dots_on_table(table, gold) == 168
    type_keys(table, "p \t \r \t \t \t \t \r")
    expect shows(table, "Butterfly rosette") and dots_on_table(table, gold) == 42
    type_keys(table, "p \t \r \r")
    finish(table)
    expect card_count() == 1 and pieces().size == 1
  })
}

test "a piece comes back after a kill, and a held key only opens it" with scenarios {
  play(() => {
    killed = start()
    type_keys(killed, "e 6 l 2 l 4 u l")
    kill(killed)
    expect card_count() == 0
    table = start()
    for _ in 0..100 {
      table.type_text("1")
      _ = tasks.sleep(30ms)
    }

    expect shows(table, "Lower the pen") and dots_on_table(table, ink_shade) == 33
    expect pieces() is [kept] and kept.drawing.pen() == Dot { x: 8, y: 8 }
    type_keys(table, "m")
    expect shows(table, "Stroke length: long")
    type_keys(table, "d r")
    expect dots_on_table(table, ink_shade) == 93
    finish(table)
    expect read_file("cards/card-001.txt") == card_after([
      :change_length,
      :stroke(:right),
      :lift_pen,
      :stroke(:down),
      :lift_pen,
      :stroke(:left),
    ])
  })
}

test "nine pieces take two pages, and only a change moves one to the front" with scenarios {
  set_time_limit(120s)
  switch = each("_", "\r")
  latest: List<Color> = [:paper, :violet, :sky, :teal, :leaf, :gold, :apricot, :poppy]
  play(() => {
    visit(List.filled_by(8, i => "c {i + 1} f n ").join("") + "6")
    for keys in ["{switch} {switch}", "1 8"] {
      table = start()
      expect titles(table)[8..] == ["Older pieces", "New sheet", "Menu"]
      expect dots_shown(table, ink_shade) == 17 and colors_listed(table) == latest
      type_keys(table, "o")
      expect titles(table) == [todays_flower(), "Older pieces", "New sheet", "Menu"]
      type_keys(table, keys)
      expect dots_on_table(table, art.shade(:rose)) + dots_on_table(table, ink_shade)
        == grid.dot_count
      finish(table)
    }

    table = start()
    expect dots_shown(table, ink_shade) == 17 and colors_listed(table) == [Color.rose] + latest[..7]
    kill(table)
  })
}

test "going from piece to piece makes each one card, until that's given away" with scenarios {
  (upright, slanting) = (card_after([:stroke(:right)]), card_after([:stroke(:up_right)]))
  play(() => {
    visit("6")
    table = start()
    type_keys(table, "n 9 m")
    slanting_screen = scene.frame(table).text()
    type_keys(table, "g 2 s")
    expect bottom_line(table) == "Your card is saved as card-001.txt."
    expect read_file("cards/card-002.txt") == slanting
    type_keys(table, "g 1 m")
    expect scene.frame(table).text() == slanting_screen
    finish(table)
    expect card_count() == 2 and pieces().size == 2
    remove_file("cards/card-001.txt")
    visit("2")
    expect read_file("cards/card-001.txt") == upright and card_count() == 2
  })
}

test "two tables that change one piece leave two" with scenarios {
  play(() => {
    visit("6")
    (first, second) = (start(), start())
    for (table, keys) in [(first, "1"), (second, "1"), (first, "8"), (second, "9")] {
      type_keys(table, keys)
    }

    finish(first)
    finish(second)
    for (key, dots) in [("1", 49), ("2", 45)] {
      table = start()
      expect titles(table).size == 4
      type_keys(table, key)
      expect dots_on_table(table, ink_shade) == dots
      type_keys(table, "u")
      expect dots_on_table(table, ink_shade) == 17
      kill(table)
    }
  })
}

test "a version that another table went on from outlives a kill of its own table" with scenarios {
  play(() => {
    first = start()
    type_keys(first, "6")
    second = start()
    type_keys(second, "1 u 9")
    kill(first)
    finish(second)
    expect pieces().map(kept => kept.drawing.pen()) == [Dot { x: 4, y: -4 }, Dot { x: 4, y: 0 }]
  })
}

test "two tables that change one piece at the same instant leave two" with scenarios {
  play(() => {
    visit("6")
    (first, second) = (start(), start())
    for table in [first, second] { type_keys(table, "1") }
    simulate(only: [:slow], () => {
      first.type_text("8fq")
      second.type_text("9fq")
      expect first.wait_for_exit(1h) == 0 and second.wait_for_exit(1h) == 0
    })

    expect pieces().map(kept => painted(kept.drawing, :ink).size).sorted() == [45, 49]
  })
}

test "a damaged piece is counted and left alone" with scenarios {
  damaged = each("cards/pieces/piece-001", "cards/pieces/piece-002")
  play(() => {
    visit("6 f n 9")
    write_file(damaged, "hello")
    table = start()
    expect titles(table).size == 3 and bottom_line(table) == "1 piece can't be read."
    type_keys(table, "n 8 9")
    expect bottom_line(table) == ""
    finish(table)
    again = start()
    expect read_file(damaged) == "hello" and titles(again).size == 4
    type_keys(again, "m g _")
    expect bottom_line(again) == "1 piece can't be read."
    kill(again)
  })
}

test "with only damaged pieces, the table starts on the drawing page and counts them"
    with scenarios {
  play(() => {
    for name in ["a", "b"] { write_file("cards/pieces/{name}", "hello") }
    table = start()
    expect shows(table, "> ↑ Up") and bottom_line(table) == "2 pieces can't be read."
    finish(table)
  })
}

test "a move of the lifted pen isn't a piece, but a stroke that's undone is" with scenarios {
  play(() => {
    visit("l 6")
    expect names_in("cards").is_empty()
    table = start()
    expect shows(table, "> ↑ Up")
    type_keys(table, "g")
    expect titles(table) == ["New sheet", "Menu"]
    type_keys(table, "d 6 u")
    finish(table)
    again = start()
    expect card_count() == 0 and titles(again).size == 3 and dots_shown(again, ink_shade) == 0
    type_keys(again, "1 r")
    expect dots_on_table(again, ink_shade) == 17
    kill(again)
  })
}

test "a piece that's renamed stays in its file, and frees its number" with scenarios {
  play(() => {
    visit("6")
    scenarios.main_host().run_function(() => {
      io.rename("cards/pieces/piece-001", "cards/pieces/my rose") catch e { panic("{e}") }
    })

    visit("1 9 f n 2")
    expect names_in("cards/pieces") == ["my rose", "piece-001"]
    table = start()
    type_keys(table, "2")
    expect dots_on_table(table, ink_shade) == 49
    kill(table)
  })
}

// What an earlier build kept for 6 e 3 9 e 3 e 2 e 1 c 1 a 8 u f q. It has a color that was picked,
// Color the rest, a color to redo and the note of its card.
fn earlier_file() -> List<u8> {
  body = "6727102a8278d1e6e882df30f9ac4c636172642d3030312e7478745820b7497e5b51036e86dae01f2a9b9281"
    + "21e6e7afea52db4202f081a7b147c69641824006b2ae8365259ca2c5b50183200714865fe161c2a2d3828bad"
    + "f8b20700c09f2cc0d95167c1fc01a5028badf8b200000100020003000400c1fc01a9028badf8b20400050106"
    + "020703080409050a060b070c08c1fc01a9028badf8b20c080d070e060f0510041103120213011400c1fc01a5"
    + "028badf8b214001401140214031404c1fc01a9028badf8b2140413051206110710080f090e0a0d0b0c0cc2a2"
    + "d3828badf8b20700c04408c119eca202265f78d5c0f53b828badf8b20202c01d42828badf8b20e0dc0bf1d1e"
    + "a778f6ce806406"
  piece_file(body)
}

test "an earlier build's piece keeps its bytes, its card, its colors and its undo" with scenarios {
  record = decode(earlier_file()) else panic("it can't be read")
  expect record.encode() == earlier_file()
  play(() => {
    write_file("cards/pieces/piece-001", earlier_file())
    write_file("cards/card-001.txt", art.card(record.version.piece.drawing.picture()))
    table = start()
    type_keys(table, "1 s")
    expect bottom_line(table) == "Your card is saved as card-001.txt." and card_count() == 1
    expect dots_on_table(table, ink_shade) == 233
    expect washes_on_table(table, [:rose, :gold, :sky]) == [452, 452, 544]
    type_keys(table, "r")
    expect washes_on_table(table, [:rose, :violet, :gold, :sky]) == [0, 452, 452, 544]
    type_keys(table, "d u u")
    expect washes_on_table(table, [:rose, :paper]) == [452, 996 + mat_dots]
    kill(table)
  })
}

test "the same keys make the same marks as in an earlier build" with scenarios {
  play(() => {
    visit("6 e 3 9 e 3 e 2 e 1 c 1 a 8 u")
    expect pieces() is [kept] and decode(earlier_file())?.version.piece == kept
  })
}

type Change = Choice where it is :stroke(_) | :lift_pen | :undo | :redo | :change_length | :paint(_)

fn keys_for(changes: [Change]) -> Text {
  changes
    .map(
      change => "{if change is :paint(_) { "c" } else { "d" }} {choices.shortcut(change) else ' '}"
    )
    .join(" ")
}

test "stopping and going on gives the piece that drawing straight through would" (
  earlier: [Change; 5],
  later: [Change; 3],
  is_killed: Bool,
) with scenarios {
  chosen = (earlier[..] + later[..]).flat_map(change => {
    [Choice.open(if change is :paint(_) { :color } else { :draw }), change]
  })

  play(() => {
    table = start()
    type_keys(table, "6 {keys_for(earlier)}")
    if is_killed { kill(table) } else { finish(table) }
    visit("1 {keys_for(later)}")
    expect pieces() == [after([Choice.stroke(:right)] + chosen).piece()]
  })
}
