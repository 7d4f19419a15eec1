// These tests run the real main in a scene, where it can be killed and the power can fail.
import file_details
import tasks
import server/scenarios { main_host, read_file }
import ./choices { Choice }
import ./dots { ink_shade, painted }
import ./samples { StallMs, after, card_after }
import ./scene { bottom_line, finish, kill, names_in, pieces, play, start, type_keys, visit }

// Whether the shelf has one piece, which is the one that these choices make.
fn keeps_just(chosen: [Choice]) -> Bool { pieces() == [after(chosen).piece()] }

test "a sheet with no line and no color leaves the folder empty" with scenarios {
  play(() => {
    visit("l 6 e c 0")
    expect names_in("cards").is_empty()
  })
}

test "a piece stays one when it's all undone, and even when that can't be redone" with scenarios {
  play(() => {
    visit("6 u l 8 f n")
    expect keeps_just([:lift_pen, :stroke(:up)])
  })
}

test "each kind of change is kept within a second, with no press" with scenarios {
  (keys, last) = each(
    ("8", Choice.stroke(:up)),
    ("c 4", Choice.paint(:gold)),
    ("u", Choice.undo),
    ("l", Choice.lift_pen),
    ("e", Choice.change_length),
    ("p \t \r \t \r", Choice.switch_to(:pinwheel)),
  )

  play(() => {
    type_keys(start(), "6 {keys}")
    scenarios.power_loss()
    expect keeps_just([:stroke(:right), last])
  })
}

test "keys that come all at once are kept, however the piece is left" with scenarios {
  ending = each("fq", "fnfq", "\x03", "\x1a")
  play(() => {
    table = start()
    type_keys(table, "68{ending}")
    expect keeps_just([:stroke(:right), :stroke(:up)])
    kill(table)
  })
}

test "a kill or a power cut at any moment leaves a whole version" with scenarios {
  strokes: List<Choice> = [:stroke(:right), :stroke(:up)]
  play(() => {
    table = start()
    type_keys(table, "6")
    simulate(only: [:crash, :power_loss], () => type_keys(table, "8"))
    expect keeps_just(strokes) or keeps_just(strokes[..1])
    table.signal(:kill)
  })
}

test "a key that's held picks once, even if keeping the piece holds up the whole table" (
  stall: StallMs,
) with scenarios {
  simulate(replay: "slow(Disk.write_at, 2, {stall}ms)", () => play(() => {
    table = start()
    table.type_text("6")
    for _ in 0..30 {
      _ = tasks.sleep(100ms)
      table.type_text("6")
    }

    _ = tasks.sleep(11s)
    type_keys(table, "6")
    finish(table)
    expect keeps_just([:stroke(:right), :stroke(:right)])
  }))
}

test "while the shelf's disk hangs, keys show at once and keep their timing" with scenarios {
  play(() => {
    table = start()
    type_keys(table, "6")
    scenarios.set_disk_fault(:stalled("cards/pieces"))
    type_keys(table, "6 6 l")
    expect scene.shows(table, "Lower the pen")
    scenarios.set_disk_fault(:ok)
    _ = tasks.sleep(1s)
    kill(table)
    expect keeps_just(List.filled(3, Choice.stroke(:right)) + [:lift_pen])
  })
}

test "a signal that comes while a piece is being left doesn't lose it" with scenarios {
  simulate(replay: "slow(Disk.write_at, 2, 5s)", () => play(() => {
    table = start()
    type_keys(table, "6 8 fn")
    table.signal(:term)
    expect table.wait_for_exit(1m) is not none
    expect keeps_just([:stroke(:right), :stroke(:up)])
  }))
}

test "if the last try fails, the card is saved, and the exit code is 1" with scenarios {
  play(() => {
    scenarios.write_file("cards/pieces", "in the way")
    table = start()
    type_keys(table, each("6 f q", "6 \x03"))
    expect table.wait_for_exit(1m) == 1
    expect table.terminal_output().contains("painter: this piece isn't being kept: ")
    expect read_file("cards/card-001.txt") == card_after([:stroke(:right)])
  })
}

type Trouble = full | unwritable

// Returns the reason that the table should give.
fn set_trouble(trouble: Trouble, is_on: Bool) -> Str {
  if trouble is :full {
    main_host().edit_disk(disk => {
      disk.free_bytes = if is_on { 0 } else { 1 << 30 }
    })

    return "the disk is full"
  }

  main_host().run_function(() => {
    set_mode("cards/pieces", if is_on { 0o555 } else { 0o755 })
    set_mode("cards/pieces/piece-001", if is_on { 0o444 } else { 0o644 })
  })

  "access is denied"
}

fn set_mode(path: Path, mode: Int) {
  file_details.chmod(path, mode) catch e { panic("{e}") }
}

test "a stroke that can't be kept is drawn, and the bottom line says so until a try works"
    with scenarios {
  trouble = each(Trouble.all)
  play(() => {
    table = start()
    type_keys(table, "6")
    warning = "This piece isn't being kept: {set_trouble(trouble, true)}."
    type_keys(table, "8")
    expect bottom_line(table) == warning
    type_keys(table, "m _")
    expect bottom_line(table) == warning and scene.dots_shown(table, ink_shade) == 45
    type_keys(table, "d")
    _ = set_trouble(trouble, false)
    type_keys(table, "l")
    expect bottom_line(table) == ""
    kill(table)
    again = start()
    type_keys(again, "1")
    expect scene.shows(again, "Lower the pen")
    type_keys(again, "m")
    expect scene.dots_shown(again, ink_shade) == 45
    kill(again)
  })
}

test "leaving a piece tries again, and isn't refused if that fails" with scenarios {
  is_mended = each(true, false)
  play(() => {
    table = start()
    type_keys(table, "6")
    _ = set_trouble(:unwritable, true)
    type_keys(table, "8")
    _ = set_trouble(:unwritable, not is_mended)
    type_keys(table, "f n")
    expect bottom_line(table)
      == if is_mended {
        "Your card is saved as card-001.txt."
      } else {
        "The piece you left wasn't kept: access is denied."
      }

    finish(table)
    expect pieces() is [kept]
      and painted(kept.drawing, :ink).size == if is_mended { 45 } else { 17 }
  })
}

test "a disk that has stopped answering is reported, and tried again at closing" with scenarios {
  play(() => {
    table = start()
    type_keys(table, "6")
    scenarios.set_disk_fault(:stalled("cards/pieces"))
    type_keys(table, "8")
    _ = tasks.sleep(15s)
    expect bottom_line(table).starts_with("This piece isn't being kept: ")
    scenarios.set_disk_fault(:ok)
    finish(table)
    expect keeps_just([:stroke(:right), :stroke(:up)])
  })
}
