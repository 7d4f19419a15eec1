import sim
import system { FakeDisk }
import tasks
import ./grid { Direction }
import ./samples { after, card_after }

with Fs, Disk, FileInfo, FileControl = FakeDisk.new()

// Returns the card's name, if the painter was told that it's saved.
fn save_stroke(direction: Direction) -> Text? {
  var state = after([:stroke(direction)])
  save_if_new(edit state, "cards") catch _ {}
  state.cards.last_saved?.name
}

fn holds(name: Str, direction: Direction) -> Bool {
  Fs.files["cards/{name}"] == card_after([:stroke(direction)])
}

const directions: List<Direction> = [:up, :up_right]

test "painters who share a folder and save at once each get a card" {
  names = tasks.map(directions, direction => save_stroke(direction))
  for i, name in names { expect name is some(saved) and holds(saved, directions[i]) }
}

test "a card that's called saved is whole, whatever the disk does" {
  names = simulate(() => tasks.map(directions, direction => save_stroke(direction)))
  Disk.restart(Sim.below(9))
  for i, name in names {
    if name is some(saved) { expect holds(saved, directions[i]) }
  }
}

test "painters who save at once each get a card on a disk with no links and no safe rename" {
  Fs.supports_links = false
  Fs.supports_new_renames = false
  Fs.has_flock = each(true, false)
  names = simulate(only: [:slow], () => tasks.map(directions, direction => save_stroke(direction)))
  for i, name in names { expect name is some(saved) and holds(saved, directions[i]) }
}

test "painters who try a folder don't disturb each other, or one who's saving" {
  Fs.files["cards/card-001.txt"] = copy "older".bytes
  (_, _, name) = simulate(only: [:slow], () => {
    tasks.all(() => try_folder("cards"), () => try_folder("cards"), () => save_stroke(:up))
  })

  expect name == "card-002.txt" and holds("card-002.txt", :up)
  expect io.list_names("cards").size == 2 and Fs.files["cards/card-001.txt"] == "older"
}

test "trying a folder leaves it as it was, unless the empty trial can't be removed" {
  Fs.files["cards/card-001.txt"] = copy "older".bytes
  simulate(() => try_folder("cards") catch _ {})
  left = io.list_names("cards").filter(name => name != "card-001.txt")
  expect Fs.files["cards/card-001.txt"] == "older"

  // A busy lock means that another program is clearing temporary files, and has taken this one.
  if Disk.unlink returned :failed(_) or Disk.lock returned :failed(:busy) {
    expect left is [name] and name.starts_with("tmp-") and Fs.files["cards/{name}"].is_empty()
  } else {
    expect left.is_empty()
  }
}

test "a folder on a disk with no links, safe rename or locks passes its trial" {
  Fs.supports_links = false
  Fs.supports_new_renames = false
  Fs.has_flock = false
  Disk.lock.answer_next(:failed(:unsupported))
  try_folder("cards")
  expect io.list_names("cards").is_empty()
}
