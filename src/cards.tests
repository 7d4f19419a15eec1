import sim
import system { FakeDisk }
import tasks
import ./grid { Direction }

with Fs, Disk, FileInfo, FileControl = FakeDisk.new()

fn one_stroke(direction: Direction) -> App {
  var state = App.new()
  state.choose(:stroke(direction))
  state
}

// Returns the card's name, if the painter was told that it's saved.
fn save_stroke(direction: Direction) -> Text? {
  var state = one_stroke(direction)
  save_if_new(edit state, "cards") catch _ {}
  state.last_card?.name
}

fn holds(name: Str, direction: Direction) -> Bool {
  Fs.files["cards/{name}"] == art.card(one_stroke(direction).drawing.picture())
}

const directions: List<Direction> = [:up, :up_right]

test "painters who share a folder and save at once each get a card" {
  names = tasks.map(directions, direction => save_stroke(direction))
  for i, name in names { expect name is some(saved) and holds(saved, directions[i]) }
}

test "a card that's called saved is whole, whatever the disk does" {
  names = simulate(() => tasks.map(directions, direction => save_stroke(direction)))
  Disk.restart(Sim.below(9))
  for i, name in names {
    if name is some(saved) { expect holds(saved, directions[i]) }
  }
}

test "painters who save at once each get a card on a disk with no links and no safe rename" {
  Fs.supports_links = false
  Fs.supports_new_renames = false
  Fs.has_flock = each(true, false)
  names = simulate(only: [:slow], () => tasks.map(directions, direction => save_stroke(direction)))
  for i, name in names { expect name is some(saved) and holds(saved, directions[i]) }
}
