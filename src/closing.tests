// These tests run the real main in a scene, where a signal that isn't caught really ends it.
import tasks
import unix
import server/scenarios { HostProcess, becomes_true, main_host, read_file, start_command }
import ./main
import ./samples { StallMs, card_after }

// Draws one stroke, and then plays `ending` on a disk that stalls at the card's write. That's the
// third, after the trial of the folder and the piece.
fn with_slow_disk(stall_ms: Int, ending: fn(HostProcess)) {
  simulate(replay: "slow(Disk.write_at, 3, {stall_ms}ms)", () => {
    scenarios.run(main.main, autostart: false, () => ending(start_and_draw()))
  })
}

fn start_and_draw() -> HostProcess {
  painter = start_command("", has_terminal: true)
  expect becomes_true(1s, () => painter.terminal_output().contains("Lift the pen"))
  painter.type_text("6")
  _ = tasks.sleep(1s)
  painter
}

fn card() -> Text { card_after([:stroke(:right)]) }

test "a held Ctrl-C saves the picture" with scenarios {
  with_slow_disk(1000, painter => {
    painter.type_text("\x03")
    _ = tasks.sleep(500ms)
    painter.signal(:int)  // The terminal is back in its usual mode, so this is what a repeat sends.
    expect painter.wait_for_exit(1m) == 130
    expect read_file("cards/card-001.txt") == card()
  })
}

test "closing the window just after quitting saves the picture" with scenarios {
  with_slow_disk(1000, painter => {
    painter.type_text("fq")
    _ = tasks.sleep(500ms)
    painter.signal(:hup)
    expect painter.wait_for_exit(1m) is not none
    expect read_file("cards/card-001.txt") == card()
  })
}

test "a card that can only be printed gives exit code 1, even after a signal" with scenarios {
  scenarios.run(main.main, autostart: false, () => {
    painter = start_and_draw()
    main_host().edit_disk(disk => { disk.free_bytes = 0 })
    painter.signal(:term)
    expect painter.wait_for_exit(1m) == 1
    expect painter.terminal_output().replace("\r\n", "\n").contains(card())
  })
}

type GapMs = Int where 0 <= it <= 1000
type Stop = unix.SignalKind where it is :int | :term | :hup | :quit

test "however the table closes, and whatever signals follow, the picture is saved" (
  first: Stop,
  stall: StallMs,
  later: [(GapMs, Stop); 3],
) with scenarios {
  keys = each("fq", "\x03", "")
  with_slow_disk(stall, painter => {
    if keys == "" { painter.signal(first) } else { painter.type_text(keys) }
    for (gap, stop) in later {
      _ = tasks.sleep(Duration.from_ms(gap))
      painter.signal(stop)
    }

    expect painter.wait_for_exit(1m) is not none
    expect read_file("cards/card-001.txt") == card()
  })
}
