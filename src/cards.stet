// Saves pictures as cards, which are numbered files in one folder.
import file_changes
import io
import ./app { App }
import ./art
import ./known_cards { Card }
import ./picture { Picture }
import ./piece { CardNote }
import ./shelf

// Makes the folder, and fails unless it can take a card. The trial file has no name, so it takes no
// card's number, meets no other painter's, and is gone once it's closed.
pub fn try_folder(folder: Path) {
  io.make_folders(folder)
  _ = io.list_names(folder)  // A save needs these to number its card.
  trial = file_changes.create_unnamed(folder)
  trial.add(art.card(Picture.blank(:flower)))
  trial.close()
}

// Saves the picture, unless it's blank or its last card is still in the folder.
pub fn save_if_new(edit state: App, folder: Path) {
  // The picture only counts as saved once a card of it has been written or read, under that name.
  claim before App.note_saved(noted, name) {
    last io.save_new(path, text, _) returned _
      and text == art.card(noted.drawing.picture())
      and path == card_path(folder, name)
  }

  claim before App.note_checked(noted, found) {
    if found is some(name) {
      last io.read(path, _) returned text
        and text == art.card(noted.drawing.picture())
        and path == card_path(folder, name)
    }
  }

  // That was in this very call, since a card from any earlier one may have been given away.
  claim if state.is_on_checked_card() { App.note_saved called or found_a_card() }

  claim if succeeds { state.has_nothing_to_lose() }
  claim state.differs_only_in_card(old state)
  claim if fails {
    state.cards.last_saved == old state.cards.last_saved and not state.has_nothing_to_lose()
  }

  claim if found_a_card() or state.drawing.picture().is_blank() {
    succeeds and io.save_new never called
  }

  state.note_checked(find_card(state, folder))
  if state.unsaved() is some(sheet) { save(edit state, folder, sheet) }
}

spec fn found_a_card() -> Bool {
  any App.note_checked(_, found) returned _ { found is not none }
}

// Returns the name of a card in the folder that the picture is already on.
fn find_card(state: App, folder: Path) -> Text? {
  text = art.card(state.drawing.picture())
  for note in candidates(state, folder) {
    if note.is_of(text) and has_card(folder, note.name, text) { return note.name }
  }

  none
}

// The only cards that are looked at are the piece's last and the table's.
fn candidates(state: App, folder: Path) -> List<CardNote> {
  var notes: List<CardNote?> = [state.cards.in_piece, state.cards.last_saved?.note()]

  // Another table may have made the piece's card since the shelf was read.
  if state.reopened is some(entry) and state.cards.in_piece == entry.record.card {
    notes.push(shelf.read_piece(folder, entry.name)?.card catch _ { none })
  }

  notes.filter_map(note => note)
}

// A card that can't be read is as good as gone.
fn has_card(folder: Path, name: Str, text: Str) -> Bool {
  found = io.read(card_path(folder, name), text.size) catch _ { return false }
  found == text
}

// The card to show at closing, just after `save_if_new`. A blank sheet has none, so then it's the
// table's last, if that's still in the folder.
pub fn to_show(state: App, folder: Path) -> Card? {
  claim if state.cards.checked is not none { result == state.cards.checked }
  claim if state.cards.checked is none and result is some(card) {
    last io.read(path, _) returned text
      and text == art.card(card.picture)
      and path == card_path(folder, card.name)
  }

  if state.cards.checked is not none { return state.cards.checked }
  card = try state.cards.last_saved
  if has_card(folder, card.name, art.card(card.picture)) { card } else { none }
}

fn save(edit state: App, folder: Path, sheet: Picture) {
  text = art.card(sheet)
  io.make_folders(folder)
  taken = Set.of(io.list_names(folder))
  var number = 0
  loop {
    number += 1
    name = "card-{number.zero_pad(3)}.txt"
    if taken.has(name) { continue }

    // Another painter who shares the folder may have just taken this name.
    io.save_new(card_path(folder, name), text) catch io.Error { reason: :exists, .. } { continue }
    state.note_saved(name)
    return
  }
}

fn card_path(folder: Path, name: Str) -> Path { "{folder}/{name}" }
