// These tests run the real main on a fake terminal. Time is simulated, so waiting takes no time.
import file_details
import sim
import sockets { FakeSignals }
import system { FakeDisk, FakeEnv, FakeLog, FakeStdin, FakeStdout }
import tasks
import unix { FakeTerminal }
import ./grid
import ./samples { StallMs, card_after, strokes }

with Env = FakeEnv.new(),
  Fs, Disk, FileInfo, FileControl = FakeDisk.new(),
  Log = FakeLog.new(),
  Signals = FakeSignals.new(),
  Stdin = FakeStdin { input: [], stays_open: true },
  Stdout, Console = FakeStdout.new(),
  Terminal = FakeTerminal.new()

test "Ctrl-C isn't a success" {
  run_as_written()
  Stdin.after(1s, "\x03")
  expect main() == 130 and Terminal.mode is :normal
  expect Stdout.out.contains("Gentle Pattern Painter")
}

test "the terminal is put back after SIGTERM" {
  run_as_written()  // If the signal were lost, the program would rightly keep running.
  Signals.after(1s, :term)
  _ = main()
  expect Terminal.mode is :normal and Signals.exit_signal == :term
}

test "it says so if there's no terminal" {
  Terminal.attached = false
  expect main() == 1 and Log.lines.any(line => line.contains("can't use the terminal"))
}

test "a pace under a second is refused" {
  Env.arguments = ["--pace", "0.2s"]
  expect main() == 2 and Log.lines.any(line => line.contains("must be 1s or more"))
}

test "the light keeps the pace that was asked for" {
  run_as_written()
  (press, direction) = each((5900ms, grid.Direction.up), (6100ms, grid.Direction.up_right))
  Env.arguments = ["--pace", "5s"]
  Stdin.after(press, " fq")
  expect main() == 0 and Fs.files["cards/card-001.txt"] == card_after(strokes([direction]))
}

test "the line feed that ended the shell's command picks nothing, and keys typed ahead still do" {
  run_as_written()
  ahead = each("\n", "\n\n6", "\x1b[C")
  drawn: List<grid.Direction> = if ahead == "\n" { [:up] } else { [:right, :up] }
  Stdin.input = copy ahead.bytes
  Stdin.after(1s, "8fq")
  expect main() == 0 and Fs.files["cards/card-001.txt"] == card_after(strokes(drawn))
}

test "quitting saves the card, shows it and puts the terminal back" {
  run_as_written()  // If the keys were lost, the program would rightly keep running.
  Env.arguments = ["ward"]
  Stdin.after(1s, "63fq")
  expect main() == 0 and Terminal.mode is :normal
  expect Fs.files["ward/card-001.txt"] == card_after(strokes([:right, :down_right]))
  expect Stdout.out.contains("Saved as ward/card-001.txt")
}

test "the picture is saved after a signal, and an older card is left alone" {
  run_as_written()
  Fs.files["cards/card-001.txt"] = copy "older".bytes
  Stdin.after(1s, "6")
  Signals.after(2s, each(:term, :hup, :int))
  _ = main()
  expect Fs.files["cards/card-001.txt"] == "older"
  expect Fs.files["cards/card-002.txt"] == card_after(strokes([:right]))
}

// The card's write is the third, after the trial of the folder and the piece.
test "a key that's held through a slow save picks once" (stall: StallMs) {
  switch = each(" ", "\r")
  Stdin.after(1s, "3f\t\t")  // The light is on Save and start afresh.
  Stdin.after(2s, switch)
  for repeat in 0..stall / 200 + 3 { Stdin.after(2500ms + 200ms * repeat, switch) }
  Stdin.after(20s, "\x03")
  expect simulate(replay: "slow(Disk.write_at, 3, {stall}ms)", () => main()) == 130

  // A stroke on the new sheet would have made a second card, and a second piece.
  expect Fs.files.keys().sorted() == ["cards/card-001.txt", "cards/pieces/piece-001"]
  expect Disk.write_at.calls[2].args.data == card_after(strokes([:down_right]))
}

type Redraw = Int where 0 <= it <= 3

// A terminal that's slow to take one redraw.
type LaggingOutput { slow_redraw: Int, stall: Duration }

LaggingOutput is Stdout {
  forward write, flush

  fn write_unbuffered(self, data: [u8], more_ms: Int) -> Stdout.write_unbuffered {
    if Stdout.write_unbuffered.calls.size == @slow_redraw { _ = tasks.sleep(@stall) }
    Stdout.write_unbuffered(data, more_ms)
  }
}

test "a key that's held picks once, whichever redraw lags and for however long" (
  redraw: Redraw,
  stall: StallMs,
) {
  run_as_written()
  (key, direction) = each(("6", grid.Direction.right), (" ", grid.Direction.up))
  Stdin.after(1s, key)
  for repeat in 0..stall / 200 + 3 { Stdin.after(1500ms + 200ms * repeat, key) }
  Stdin.after(20s, "\x03")
  with Stdout = LaggingOutput { slow_redraw: redraw, stall: Duration.from_ms(stall) } {
    expect main() == 130
  }

  expect Fs.files["cards/card-001.txt"] == card_after(strokes([direction]))
}

// Work takes no time in a test. But each pick reads the date, so it can be made to take some here.
type SlowPicks { stall: Duration }

SlowPicks is Clock {
  forward monotonic, monotonic_micros

  fn now(self) -> Moment {
    sim.block_core(@stall)
    Clock.now()
  }
}

type GapMs = Int where 30 <= it < 750

test "a key that's held picks once, however long its choice takes to work out" (
  stall: StallMs,
  gap: GapMs,
) {
  run_as_written()
  sim.set_max_delay(0ms)  // A key that came 1 ms late could be over the limit.
  (key, direction) = each(("6", grid.Direction.right), (" ", grid.Direction.up))
  for press in 0..stall / gap + 3 { Stdin.after(1s + Duration.from_ms(gap * press), key) }
  Stdin.after(20s, "\x03")
  with Clock = SlowPicks { stall: Duration.from_ms(stall) } { expect main() == 130 }
  expect Fs.files["cards/card-001.txt"] == card_after(strokes([direction]))
}

test "the light waits while a choice is worked out" {
  run_as_written()
  Stdin.after(1s, " ")
  Stdin.after(8s, " ")  // The first stroke has been showing for 2 s.
  Stdin.after(20s, "\x03")
  with Clock = SlowPicks { stall: 5s } { expect main() == 130 }
  expect Fs.files["cards/card-001.txt"] == card_after(strokes([:up, :up]))
}

test "the light waits while a redraw lags" {
  run_as_written()
  (press, stall) = each((1s, 2996ms), (7s, 5s))
  Stdin.after(press, " ")
  Stdin.after(20s, "\x03")
  with Stdout = LaggingOutput { slow_redraw: 0, stall } { expect main() == 130 }
  expect Fs.files["cards/card-001.txt"] == card_after(strokes([:up]))
}

test "after a slow redraw, the light still moves on and an unhurried key still counts" {
  run_as_written()
  Stdin.after(9500ms, " ")  // The light has moved three times, after 3 s, 2 s and 2 s.
  Stdin.after(11s, "6")
  Stdin.after(11_800ms, "6\x03")
  with Stdout = LaggingOutput { slow_redraw: 1, stall: 2s } { expect main() == 130 }
  expect Fs.files["cards/card-001.txt"] == card_after(strokes([:down_right, :right, :right]))
}

test "the light waits while a card is saved" {
  Stdin.after(1s, "3f\t\t")  // The light is on Save and start afresh.
  Stdin.after(2s, " ")
  Stdin.after(9s, " ")  // The new sheet has been showing for 2 s.
  Stdin.after(20s, "\x03")
  expect simulate(replay: "slow(Disk.write_at, 3, 5s)", () => main()) == 130
  expect Fs.files["cards/card-002.txt"] == card_after(strokes([:up]))
}

test "a card that can't be saved is printed" {
  run_as_written()
  Stdin.after(1s, each("6fq", "6\x03"))
  (exit_code, _) = tasks.all(
    () => main(),
    () => {
      _ = tasks.sleep(500ms)  // The table is open by now.
      Fs.free_bytes = 0
    },
  )

  expect exit_code == 1 and Stdout.out.contains(card_after(strokes([:right])))
}

test "a folder that can't be made is reported before any drawing" {
  Fs.files["cards"] = []
  expect main() == 1 and Log.lines.any(line => line.contains("can't keep cards there"))
  expect Stdout.out.is_empty()
}

fn start_with_one_card() { Fs.files["cards/card-001.txt"] = copy "older".bytes }

fn has_just_that_card() -> Bool {
  io.list_names("cards") == ["card-001.txt"] and Fs.files["cards/card-001.txt"] == "older"
}

test "a folder that may only be read is refused before the table opens" {
  run_as_written()
  start_with_one_card()
  file_details.chmod("cards", 0o555)
  Stdin.after(1s, "6fq")
  expect main() == 1 and Stdout.out.is_empty() and has_just_that_card()
  expect Log.lines is [line]
    and line.starts_with("painter: can't keep cards there:")
    and line.ends_with("access is denied")
}

test "trying the folder leaves nothing behind, and uses up no card number" {
  run_as_written()
  start_with_one_card()
  Stdin.after(1s, "fq")
  expect main() == 0 and has_just_that_card()
  Stdin.after(10s, "6fq")
  expect main() == 0 and io.list_names("cards") == ["card-001.txt", "card-002.txt", "pieces"]
  expect Fs.files["cards/card-001.txt"] == "older"
  expect Fs.files["cards/card-002.txt"] == card_after(strokes([:right]))
}

test "whatever a folder's permissions and room, the table only opens if the card can be kept" {
  run_as_written()
  (rights, room) = (each(0..8), each(0, 100, 1 << 20))
  start_with_one_card()
  file_details.chmod("cards", rights << 6)
  Fs.free_bytes = room
  Stdin.after(1s, "6fq")
  exit_code = main()
  file_details.chmod("cards", 0o700)
  if rights == 7 and room == 1 << 20 {
    expect exit_code == 0 and Fs.files["cards/card-002.txt"] == card_after(strokes([:right]))
  } else {
    expect exit_code == 1 and Stdout.out.is_empty() and has_just_that_card()
    expect Log.lines is [line] and line.starts_with("painter: can't keep cards there:")
  }
}
