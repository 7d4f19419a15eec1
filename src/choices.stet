// Everything that the painter can ask for, and the pages that offer it.
import ./grid { Direction }
import ./listing { Listing, Slot }
import ./picture { Color }
import ./symmetry { Family, Pattern }

pub type Page = draw | color | menu | families | patterns(Family) | finish | shelf

pub type Choice =
  | stroke(Direction)
  | lift_pen  // or lower it
  | hop       // to the next shape
  | paint(Color)
  | color_rest
  | undo
  | redo
  | change_length
  | slower
  | faster
  | rest
  | switch_to(Pattern)
  | open(Page)
  | save
  | new_sheet
  | quit
  | reopen(Slot)
  | older_pieces

pub type Choices = List<Choice> where it.size > 0

// The light goes through these in order, starting at the first.
pub fn Page.choices(self, pieces: Listing = Listing.empty()) -> Choices {
  match self {
    :draw => Direction.all.map(direction => Choice.stroke(direction))
      + [:lift_pen, :undo, :open(:color), :open(:menu)]
    :color => [Choice.hop]
      + Color.all.map(color => Choice.paint(color))
      + [:color_rest, :undo, :open(:draw), :open(:menu)]
    :menu => [
      :open(:draw),
      :open(:color),
      :open(:families),
      :save,
      :open(:finish),
      :rest,
      :redo,
      :change_length,
      :slower,
      :faster,
      :open(:shelf),
    ]
    :families => Family.all.map(family => Choice.open(:patterns(family))) + [:open(:menu)]
    :patterns(family) => patterns_of(family) + [:open(:menu)]

    // The way back is first, so that a stray second press doesn't end the piece.
    :finish => [:open(:menu), :new_sheet, :quit]
    :shelf => piece_choices(pieces) + [:new_sheet, :open(:menu)]
  }
}

fn piece_choices(pieces: Listing) -> List<Choice> {
  var offered = List.filled_by(pieces.shown_count(), slot => Choice.reopen(slot))
  if pieces.has_older() { offered.push(:older_pieces) }
  offered
}

fn patterns_of(family: Family) -> List<Choice> {
  Pattern.all
    .filter(pattern => pattern.family() == family)
    .map(pattern => Choice.switch_to(pattern))
}

// The key that picks this choice at once. The directions are laid out as on a number pad.
pub table shortcut(choice: Choice) -> Char? {
  :stroke(:up)                         => '8'
  :stroke(:up_right)                   => '9'
  :stroke(:right)                      => '6'
  :stroke(:down_right)                 => '3'
  :stroke(:down)                       => '2'
  :stroke(:down_left)                  => '1'
  :stroke(:left)                       => '4'
  :stroke(:up_left)                    => '7'
  :lift_pen                            => 'l'
  :undo                                => 'u'
  :hop                                 => 'n'
  :paint(:paper)                       => '0'
  :paint(color)                        => Char(u8('1' + Int(color)))
  :color_rest                          => 'a'
  :open(:draw)                         => 'd'
  :open(:color)                        => 'c'
  :open(:menu)                         => 'm'
  :open(:families)                     => 'p'
  :redo                                => 'r'
  :change_length                       => 'e'
  :slower                              => '-'
  :faster                              => '+'
  :rest                                => 'z'
  :save                                => 's'
  :open(:finish)                       => 'f'
  :new_sheet                           => 'n'
  :quit                                => 'q'
  :open(:shelf)                        => 'g'
  :reopen(slot)                        => Char(u8('1' + slot))
  :older_pieces                        => 'o'
  :open(:patterns(_)) or :switch_to(_) => none
}

// The menu's shortcuts work on every page.
pub fn Page.choice_for(self, key: Char, pieces: Listing) -> Choice? {
  (@choices(pieces) + Page.menu.choices()).first_where(choice => shortcut(choice) == key)
}

// Every page leads to the menu, and from there two more picks at most open a page with any choice.
// The pieces depend on what's on the shelf, so they have a proof of their own.
pub proof fn every_choice_can_be_reached(start: Page, choice: Choice) {
  require choice is not :reopen(_) | :older_pieces
  claim every pieces: Listing { start is :menu or start.choices(pieces).has(:open(:menu)) }
  claim page_with(choice).choices().has(choice)
  claim is_near_menu(page_with(choice))

  match choice {
    // Each direction, color, pattern and family is looked for in its own page's list.
    :stroke(direction) => prove Page.draw.choices().has(:stroke(direction)) by { cases direction }
    :paint(color) => prove Page.color.choices().has(:paint(color)) by { cases color }
    :switch_to(pattern) => prove patterns_of(pattern.family()).has(:switch_to(pattern)) by {
      cases pattern
    }
    :open(:patterns(family)) => prove Page.families.choices().has(choice) by { cases family }
    else => {}
  }
}

pub proof fn every_shown_piece_is_offered(pieces: Listing, slot: Slot) {
  require slot < pieces.shown_count()
  claim Page.shelf.choices(pieces).has(:reopen(slot))
}

// Returns a page that offers the choice.
pub fn page_with(choice: Choice) -> Page {
  match choice {
    :stroke(_) | :lift_pen | :undo | :open(:menu) => :draw
    :hop | :paint(_) | :color_rest => :color
    :open(:patterns(_)) => :families
    :switch_to(pattern) => :patterns(pattern.family())
    :new_sheet | :quit => :finish
    :reopen(_) | :older_pieces => :shelf
    else => :menu
  }
}

spec fn is_near_menu(page: Page) -> Bool {
  page is :menu
    or Page.menu.choices().has(:open(page))
    or (Page.menu.choices().has(:open(:families)) and Page.families.choices().has(:open(page)))
}

test "each shortcut on a page picks its own choice" (page: Page, pieces: Listing) {
  for choice in page.choices(pieces) + Page.menu.choices() {
    if shortcut(choice) is some(key) { expect page.choice_for(key, pieces) == choice }
  }
}
