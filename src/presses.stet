// Tells a press from a tremor or a key that's held down. A terminal doesn't report releases, so the
// timing is all that there is to go by.
import extra/tui { Key }

// A key counts again once it has been left alone for this long. Few keyboards leave as much, before
// their repeats or between them.
const settling_time = 750ms

// Times are by the table's own clock, which stops for all of the table's work (see pauses.stet).
pub type Presses { last_heard: Duration? = none }

pub fn Presses.new() -> Presses { Presses {} }

// Notes that the key arrived, and returns whether it's a new press.
pub fn Presses.counts(edit self, now: Duration) -> Bool {
  // A press counts just if the key has been left alone for a moment.
  claim result == (old self).is_settled(now)

  is_echo = @is_echo(now)
  @last_heard = now
  not is_echo
}

pub fn Presses.is_echo(self, now: Duration) -> Bool {
  @last_heard is some(heard) and now - heard < settling_time
}

pub spec fn Presses.is_settled(self, now: Duration) -> Bool {
  if @last_heard is some(then) { now - then >= 750ms } else { true }
}

// The key that last picked a choice, until another key comes. The single key isn't kept here, since
// its timing is the same whatever comes between its presses.
pub type LastPick { pub readonly key: Key? = none, pub readonly presses: Presses = Presses {} }

pub fn LastPick.new() -> LastPick { LastPick {} }

pub fn LastPick.of(key: Key, now: Duration) -> LastPick {
  LastPick { key, presses: Presses { last_heard: now } }
}

// Notes that a key arrived, and returns whether it's only a repeat of the one that picked.
pub fn LastPick.is_repeated_by(edit self, key: Key, now: Duration) -> Bool {
  // A different key counts at once, and so does one that has been left alone for a moment.
  claim if old @key != key or (old @presses).is_settled(now) { not result }

  if @key == key and not @presses.counts(now) { return true }
  @key = none
  false
}

fn counted(times_ms: [Int]) -> List<Int> {
  var presses = Presses.new()
  times_ms.filter(time => presses.counts(Duration.from_ms(time)))
}

test "a key that's held for a minute counts once" {
  expect counted([0] + List.filled_by(2000, i => 660 + 30 * i)) == [0]
}

test "a tremor counts once, and the next press counts" {
  expect counted([0, 90, 400, 1150]) == [0, 1150]
}

test "steady quick tapping counts once" { expect counted([0, 400, 800, 1200, 1600]) == [0] }
