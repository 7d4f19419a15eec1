// What a table knows about cards.
//
// A card can be given away or altered at any time, so one that's only remembered is just a place to
// look. Each time a card is due, `cards.save_if_new` checks the folder, and only that counts.
import ./art
import ./picture { Picture }
import ./piece { CardNote }

pub data Card { name: Text, picture: Picture }

pub fn Card.note(self) -> CardNote { CardNote.of(@name, art.card(@picture)) }

pub type KnownCards {
  // What the table remembers: the last card that it wrote itself, for any sheet.
  pub readonly last_saved: Card? = none,

  // What it has just checked: the card that it found or wrote when this sheet last needed one.
  pub readonly checked: Card? = none,

  // What's kept with the piece: the last card that it was seen on, today or another day.
  pub readonly in_piece: CardNote? = none,
}

pub fn KnownCards.new() -> KnownCards { KnownCards {} }

// The card that this picture counts as saved on.
pub fn KnownCards.name_for(self, sheet: Picture) -> Text? {
  if @checked is some(card) and card.picture == sheet { card.name } else { none }
}

pub fn KnownCards.note_checked(edit self, take found: Card?) {
  if found is some(card) { @in_piece = card.note() }
  @checked = found
}

pub fn KnownCards.note_saved(edit self, take card: Card) {
  @last_saved = card
  @note_checked(card)
}

pub fn KnownCards.change_sheet(edit self, take in_piece: CardNote?) {
  @checked = none
  @in_piece = in_piece
}
