// Saves pictures as cards, which are numbered files in one folder.
import file_changes
import io
import ./app { App, Card }
import ./art
import ./picture { Picture }
import ./piece { CardNote }
import ./shelf

// Makes the folder, and fails unless it can take a card. The trial file has no name, so it takes no
// card's number, meets no other painter's, and is gone once it's closed.
pub fn try_folder(folder: Path) {
  io.make_folders(folder)
  _ = io.list_names(folder)  // A save needs these to number its card.
  trial = file_changes.create_unnamed(folder)
  trial.add(art.card(Picture.blank(:flower)))
  trial.close()
}

// Saves the picture, unless it's blank or its last card is still in the folder.
pub fn save_if_new(edit state: App, folder: Path) {
  // The picture only counts as saved once a card of it has been written or read, under that name.
  claim before App.note_saved(noted, name) {
    last io.save_new(path, text, _) returned _
      and text == art.card(noted.drawing.picture())
      and path == card_path(folder, name)
  }

  claim before App.note_found(noted, name) {
    last io.read(path, _) returned text
      and text == art.card(noted.drawing.picture())
      and path == card_path(folder, name)
  }

  // That was in this very call, since a card from any earlier one may have been given away.
  claim if state.is_on_last_card() { App.note_saved called or App.note_found called }

  claim if succeeds { state.has_nothing_to_lose() }
  claim state.differs_only_in_card(old state)
  claim if fails {
    state.last_card == old state.last_card and not state.has_nothing_to_lose()
  }

  claim if App.note_found called or state.drawing.picture().is_blank() {
    succeeds and io.save_new never called
  }

  look_for_card(edit state, folder)
  if state.unsaved() is some(sheet) { save(edit state, folder, sheet) }
  state.note_card_in_piece()
}

// Looks in the folder for a card that the picture is already on.
fn look_for_card(edit state: App, folder: Path) {
  state.forget_seen_card()
  text = art.card(state.drawing.picture())
  for note in last_cards(state, folder) {
    if note.is_of(text) and has_card(folder, note.name, text) { return state.note_found(note.name) }
  }
}

// A card that can't be read is as good as gone.
fn has_card(folder: Path, name: Str, text: Str) -> Bool {
  found = io.read(card_path(folder, name), text.size) catch _ { return false }
  found == text
}

// The card to show at closing, just after `save_if_new`. A blank sheet has none, so then it's the
// table's last, if that's still in the folder.
pub fn to_show(state: App, folder: Path) -> Card? {
  claim if state.seen_card is not none { result == state.seen_card }
  claim if state.seen_card is none and result is some(card) {
    last io.read(path, _) returned text
      and text == art.card(card.picture)
      and path == card_path(folder, card.name)
  }

  if state.seen_card is not none { return state.seen_card }
  card = try state.last_card
  if has_card(folder, card.name, art.card(card.picture)) { card } else { none }
}

// The piece's last card, and the table's.
fn last_cards(state: App, folder: Path) -> List<CardNote> {
  var notes: List<CardNote?> = [state.card_note, state.last_card?.note()]

  // Another table may have made the piece's card since the shelf was read.
  if state.reopened is some(entry) and state.card_note == entry.record.card {
    notes.push(shelf.read_piece(folder, entry.name)?.card catch _ { none })
  }

  notes.filter_map(note => note)
}

fn save(edit state: App, folder: Path, sheet: Picture) {
  text = art.card(sheet)
  io.make_folders(folder)
  taken = Set.of(io.list_names(folder))
  var number = 0
  loop {
    number += 1
    name = "card-{number.zero_pad(3)}.txt"
    if taken.has(name) { continue }

    // Another painter who shares the folder may have just taken this name.
    io.save_new(card_path(folder, name), text) catch io.Error { reason: :exists, .. } { continue }
    state.note_saved(name)
    return
  }
}

fn card_path(folder: Path, name: Str) -> Path { "{folder}/{name}" }
