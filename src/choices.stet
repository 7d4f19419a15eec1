// Everything that the painter can ask for, and the pages that offer it.
import ./grid { Direction }

pub type Page = draw

pub type Choice =
  | stroke(Direction)
  | lift_pen  // or lower it
  | undo

pub type Choices = List<Choice> where it.size > 0

pub fn Page.choices(self) -> Choices {
  match self {
    :draw => Direction.all.map(direction => Choice.stroke(direction)) + [:lift_pen, :undo]
  }
}

// The key that picks this choice at once. The directions are laid out as on a number pad.
pub table shortcut(choice: Choice) -> Char? {
  :stroke(:up)         => '8'
  :stroke(:up_right)   => '9'
  :stroke(:right)      => '6'
  :stroke(:down_right) => '3'
  :stroke(:down)       => '2'
  :stroke(:down_left)  => '1'
  :stroke(:left)       => '4'
  :stroke(:up_left)    => '7'
  :lift_pen            => 'l'
  :undo                => 'u'
}

pub fn Page.choice_for(self, key: Char) -> Choice? {
  @choices().first_where(choice => shortcut(choice) == key)
}

test "each shortcut on a page picks its own choice" {
  page = each(Page.all)
  for choice in page.choices() {
    if shortcut(choice) is some(key) { expect page.choice_for(key) == choice }
  }
}
