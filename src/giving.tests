// Which cards the real main makes and names, when cards may have been given away.
import file_details
import server/scenarios { main_host, read_file, remove_file, write_file }
import ./art
import ./dots { ink_shade }
import ./picture { Picture }
import ./scene { bottom_line, card_count, finish, kill, pieces, play, start, type_keys, visit }

const first_card = "cards/card-001.txt"

test "a reopened piece makes no second card, and says which card it has" with scenarios {
  play(() => {
    visit("6")
    table = start()
    type_keys(table, "1 8 u l s")
    expect bottom_line(table) == "Your card is saved as card-001.txt."
    finish(table)
    expect card_count() == 1 and table.terminal_output().contains("Saved as cards/card-001.txt")
  })
}

test "a card that's given away or altered is made again, even while the piece is open"
    with scenarios {
  is_altered = each(true, false)
  play(() => {
    visit("6")
    card = read_file(first_card) else panic("it was saved")
    table = start()
    type_keys(table, "1 s")
    if is_altered { write_file(first_card, card + "For Ann") } else { remove_file(first_card) }
    finish(table)
    expect read_file(if is_altered { "cards/card-002.txt" } else { first_card }) == card
    visit("1")
    expect card_count() == if is_altered { 2 } else { 1 }
  })
}

test "a piece that's reopened at the same table looks for its card too" with scenarios {
  play(() => {
    table = start()
    type_keys(table, "6 f n g 1")
    remove_file(first_card)
    finish(table)
    expect card_count() == 1
  })
}

test "only a piece's last card counts, and not an earlier one or another piece's" with scenarios {
  play(() => {
    visit("6 s 8")
    visit("1 u")
    expect card_count() == 3
    visit("n 6")
    expect card_count() == 4
    remove_file("cards/card-004.txt")
    visit("2 g 1")
    expect card_count() == 4
  })
}

test "a piece that matched the table's last card keeps that as its own" with scenarios {
  play(() => {
    visit("6 f n 6")
    visit("1 g 2")
    expect card_count() == 1 and pieces().size == 2
  })
}

test "a card is remembered through a kill, and by a table that was already open" with scenarios {
  play(() => {
    first = start()
    type_keys(first, "6")
    second = start()
    type_keys(first, "s")
    kill(first)
    type_keys(second, "1")
    finish(second)
    expect card_count() == 1 and pieces().size == 1
  })
}

test "a piece that's kept isn't reported just because its card can't be noted" with scenarios {
  play(() => {
    table = start()
    type_keys(table, "6")
    main_host()
      .run_function(() => file_details.chmod("cards/pieces", 0o555) catch e { panic("{e}") })
    type_keys(table, "s")
    expect bottom_line(table) == "Your card is saved as card-001.txt."
    finish(table)
  })
}

test "a new piece's card that's given away is made again, and only once" with scenarios {
  play(() => {
    table = start()
    type_keys(table, "6 s")
    remove_file(first_card)
    type_keys(table, "s")
    expect bottom_line(table) == "Your card is saved as card-001.txt."
    expect card_count() == 1 and scene.dots_on_card(ink_shade) == 17
    finish(table)
    expect card_count() == 1
  })
}

test "a new piece whose card's name was taken by another table gets the next" with scenarios {
  play(() => {
    table = start()
    type_keys(table, "6 s")
    upright = read_file(first_card)
    remove_file(first_card)
    visit("n 9")
    slanting = read_file(first_card)
    finish(table)
    expect table.terminal_output().contains("Saved as cards/card-002.txt")
    expect read_file("cards/card-002.txt") == upright and read_file(first_card) == slanting
  })
}

test "a table that closes on a blank sheet shows its last card, unless that's gone" with scenarios {
  (keys, is_given) = (each("6 f n", "6 s u"), each(true, false))
  play(() => {
    table = start()
    type_keys(table, keys)
    if is_given { remove_file(first_card) }
    finish(table)
    expect table.terminal_output().contains("Saved as cards/card-001.txt") == not is_given
    expect card_count() == if is_given { 0 } else { 1 }
  })
}

test "a table that only found a card names none when it closes on a blank sheet" with scenarios {
  play(() => {
    visit("6")
    table = start()
    type_keys(table, "1 f n")
    expect bottom_line(table) == "Your card is saved as card-001.txt."
    finish(table)
    expect not table.terminal_output().contains("Saved as") and card_count() == 1
  })
}

test "a picture that looks the same in another pattern makes no second card" with scenarios {
  play(() => {
    visit("6 s p \t \r \t \r")
    expect pieces() is [kept] and kept.drawing.pattern is :pinwheel
    expect card_count() == 1
  })
}

// Besides the painter's own steps, the first or second card may be given away or written over.
type Step = draw | undo | save | start_afresh | reopen | give_away(Bool) | write_over(Bool)

fn card_name(is_first: Bool) -> Text { "cards/card-00{if is_first { 1 } else { 2 }}.txt" }

fn name_after(words: Str, text: Str) -> Text? { copy (try text.cut_text(words).1).first_bytes(12) }

test "whatever becomes of the cards, one that's called mine holds my picture" (steps: [Step; 6])
    with scenarios {
  set_time_limit(120s)
  play(() => {
    table = start()
    type_keys(table, "m")  // The pen isn't shown on the menu.
    blank = scene.picture_shown(table)
    type_keys(table, "d 6 s d m")
    for step in steps {
      before = scene.picture_shown(table)
      match step {
        :draw => type_keys(table, "d 9")
        :undo => type_keys(table, "d u")
        :save => type_keys(table, "s")
        :start_afresh => type_keys(table, "f n")
        :reopen => type_keys(table, "g 2")
        :give_away(is_first) => remove_file(card_name(is_first))
        :write_over(is_first) => write_file(card_name(is_first), art.card(Picture.blank(:flower)))
      }

      named = name_after("Your card is saved as ", bottom_line(table))
      if named is some(name) { expect scene.picture_on(name) == before }
      if step is :save | :start_afresh { expect (named is none) == (before == blank) }
      type_keys(table, "d m")  // This clears the bottom line.
    }

    last = scene.picture_shown(table)
    finish(table)
    output = table.terminal_output().replace("\r\n", "\n")
    named = name_after("Saved as cards/", output)
    if last != blank {
      expect named is some(name) and scene.picture_on(name) == last
    }

    if named is some(name) {
      expect read_file("cards/{name}") is some(card) and output.contains("{card}Saved as")
    }
  })
}
