// Everything that the painter can ask for, and the pages that offer it.
import ./grid { Direction }
import ./picture { Color }

pub type Page = draw | color

pub type Choice =
  | stroke(Direction)
  | lift_pen  // or lower it
  | hop       // to the next shape
  | paint(Color)
  | undo
  | open(Page)

pub type Choices = List<Choice> where it.size > 0

pub fn Page.choices(self) -> Choices {
  match self {
    :draw =>
      Direction.all.map(direction => Choice.stroke(direction)) + [:lift_pen, :undo, :open(:color)]
    :color => [Choice.hop] + Color.all.map(color => Choice.paint(color)) + [:undo, :open(:draw)]
  }
}

// The key that picks this choice at once. The directions are laid out as on a number pad.
pub table shortcut(choice: Choice) -> Char? {
  :stroke(:up)         => '8'
  :stroke(:up_right)   => '9'
  :stroke(:right)      => '6'
  :stroke(:down_right) => '3'
  :stroke(:down)       => '2'
  :stroke(:down_left)  => '1'
  :stroke(:left)       => '4'
  :stroke(:up_left)    => '7'
  :lift_pen            => 'l'
  :undo                => 'u'
  :hop                 => 'n'
  :paint(:paper)       => '0'
  :paint(color)        => Char(u8('1' + Int(color)))
  :open(:draw)         => 'd'
  :open(:color)        => 'c'
}

pub fn Page.choice_for(self, key: Char) -> Choice? {
  @choices().first_where(choice => shortcut(choice) == key)
}

test "each shortcut on a page picks its own choice" {
  page = each(Page.all)
  for choice in page.choices() {
    if shortcut(choice) is some(key) { expect page.choice_for(key) == choice }
  }
}
