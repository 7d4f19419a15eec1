// The drawing table's state, and what each choice does to it. This module uses no ports.
part app_proof

import ./choices { Choice, Page }
import ./drawing { Drawing, Mark }
import ./grid { Direction, Dot, Stroke }
import ./known_cards { Card, KnownCards }
import ./light { Light }
import ./listing { Entry, Listing, Slot }
import ./picture { Color, Picture }
import ./piece { Length, Piece }
import ./presses { LastPick, Presses }

// How long the light stays on each choice. Any less, and it would outrun a press's settling time.
pub type Pace = Duration where it >= fastest_pace, "must be 1s or more"

const fastest_pace = 1s
const pace_step = 1s
pub const usual_pace = 2s

// After a press the light stays a little longer, since the hand has to come off the key.
const recovery_time = 1s

pub type App {
  pub readonly drawing: Drawing,

  // This goes up whenever another sheet takes the place of the one on the table.
  pub readonly sheet_number: Size = 0,

  // The piece as it was when it was taken from the shelf, if it was.
  pub readonly reopened: Frozen<Entry>? = none,

  pub light: Light = Light.new(),
  pub readonly is_pen_down: Bool = true,
  pub readonly length: Length = :medium,

  // A dot in the chosen shape. The shape stops glowing once it's painted, to show its new color.
  chosen: Dot = grid.center,
  pub readonly is_glowing: Bool = true,

  pub readonly pace: Pace,
  pub readonly presses: Presses = Presses.new(),
  pub last_pick: LastPick = LastPick.new(),

  // When the light last moved or the single key was last heard, and which of those it was.
  pub readonly waiting_since: Duration = 0s,
  was_just_pressed: Bool = true,

  pub readonly cards: KnownCards = KnownCards.new(),

  // What the last choice did, if the picture doesn't show that.
  pub notice: Text = "",
}
  // Only a save, or a card that's found in the folder, makes a picture count as saved.
  claim every method except [note_saved] { @cards.last_saved == old @cards.last_saved }
  claim every method except [note_saved, note_checked] {
    @cards.checked is none or @cards.checked == old @cards.checked
  }

pub fn App.new(pace: Pace = usual_pace) -> App { App { drawing: Drawing.new(:flower), pace } }

// The table starts on the shelf page if there's a piece to go on with.
pub fn App.start_with(edit self, take pieces: Listing) {
  if pieces.entries.is_empty() {
    @notice = pieces.warning() else ""
  } else {
    @light.offer(pieces)
    @open(:shelf)
  }
}

pub fn App.piece(self) -> Piece {
  Piece { drawing: @drawing, is_pen_down: @is_pen_down, length: @length }
}

// How long after `waiting_since` the light moves on.
pub fn App.dwell(self) -> Duration {
  claim result >= @pace and result >= 1s
  claim result <= @pace + 1s

  if @was_just_pressed { @pace + recovery_time } else { @pace }
}

pub fn App.tick(edit self, now: Duration) {
  // Waiting moves the light, and does nothing else.
  claim self == App { ..old self, light: @light, waiting_since: now, was_just_pressed: false }
  claim @light.follows(old @light)

  @light.tick()
  @waiting_since = now
  @was_just_pressed = false
}

// Returns the choice that the single key picks. The light waits for as long as the key is held.
pub fn App.press(edit self, now: Duration) -> Choice? {
  claim result is none or result == old @light.lit()
  claim if (old @presses).is_settled(now) { result == old @light.lit() and @light.mode is :cycling }

  @waiting_since = now
  @was_just_pressed = true
  if not @presses.counts(now) { return none }
  @notice = ""
  @light.press()
}

// The caller saves the card before :save or a choice that leaves the sheet, reads the shelf before
// its page opens, and ends the program after :quit.
pub fn App.choose(edit self, choice: Choice) {
  claim if choice is :open(page) { @light.page == page }

  // A change of pattern leaves the marks alone, and so switching back restores the picture.
  claim if choice is :switch_to(pattern) {
    @drawing.pattern == pattern and @drawing.marks == old @drawing.marks
  }

  // A stroke goes from the pen, the way that was picked. At the edge it makes no mark.
  claim if choice is :stroke(direction) {
    is_stroke(old self, (old @drawing).pen().stroke(direction, old @length.steps), @drawing)
  }

  // A color goes on all of the chosen shape and its twins, and nowhere else.
  claim if choice is :paint(color) {
    if (old self).spot() is some(spot) {
      (@drawing == old @drawing or drawing.adds_color(old @drawing, @drawing, spot, color))
        and every dot: Dot {
          @drawing.picture().at(dot)
            == drawing.paint_after((old @drawing).picture(), :fill(spot, color), dot)
        }
    } else {
      @drawing == old @drawing
    }
  }

  // It's then on all of the painter's own twin, in every pattern where that's still a shape.
  claim if choice is :paint(color) and (old self).spot() is some(spot) {
    @drawing.keeps_color(
      (old @drawing).picture().own_twin(spot, (old @drawing).own_strokes()),
      color,
    )
  }

  // Color the rest colors every bare dot and no other, with one mark. If none is bare, it adds
  // none.
  claim if choice is :color_rest {
    drawing.is_rest_colored((old @drawing).picture(), @drawing.picture())
      and if drawing.has_bare_dot((old @drawing).picture()) {
        drawing.adds_fills(old @drawing, @drawing)
      } else {
        @drawing == old @drawing
      }
  }

  // A hop goes from each shape to the next one's spot, and from the last to the first.
  spec sheet = (old @drawing).picture()
  claim if choice is :hop and (old self).spot() is some(from) {
    every i, spot in sheet.spots() {
      if sheet.are_joined(spot, from) { @spot() == sheet.spots()[(i + 1) % sheet.spots().size] }
    }
  }

  // Undo and redo move the latest mark, if there is one, and only that.
  claim if choice is :undo { is_undo(old @drawing, @drawing) }
  claim if choice is :redo { is_redo(old @drawing, @drawing) }

  // A picture that isn't on a card is never cleared away, and any other is.
  claim if choice is :new_sheet {
    @drawing
      == if (old self).has_nothing_to_lose() {
        Drawing.new(old @drawing.pattern)
      } else {
        old @drawing
      }
  }

  // A piece opens just as it was listed, and only in place of a picture that's blank or on a card.
  claim if choice is :reopen(slot) {
    @piece()
      == if (old self).other_piece(slot) is some(entry) and (old self).has_nothing_to_lose() {
        entry.record.version.piece
      } else {
        (old self).piece()
      }
  }

  // No other choice touches the drawing, or raises or lowers the pen, or changes a stroke's length.
  claim choice is :stroke(_) | :paint(_) | :color_rest | :undo | :redo
    or choice is :switch_to(_) | :new_sheet | :reopen(_)
    or @drawing == old @drawing
  claim choice is :new_sheet | :reopen(_)
    or @is_pen_down == ((old @is_pen_down) != (choice is :lift_pen))
  claim choice is :reopen(_) or (@length != old @length) == (choice is :change_length)

  @notice = ""
  match choice {
    :stroke(direction) => @move_pen(direction)
    :lift_pen => {
      @is_pen_down = not @is_pen_down
      @light.open(:draw)
    }
    :hop => @hop()
    :paint(color) => @paint(color)
    :color_rest => @color_rest()
    :undo => @undo()
    :redo => if not @drawing.redo() { @notice = "There's nothing to redo." }
    :change_length => @length = Length.all[(Int(@length) + 1) % Length.all.size]
    :slower => @set_pace(@pace + pace_step)
    :faster => @set_pace(max(@pace - pace_step, fastest_pace))
    :rest => {
      @light.switch_off()
      @notice = "Resting. Take all the time you like."
    }
    :switch_to(pattern) => {
      @drawing.switch_to(pattern)
      @open(:draw)
    }
    :open(page) => @open(page)
    :save => @notice = @card_notice() else "Draw or color something first."
    :new_sheet => @start_new_sheet()
    :quit => {}
    :reopen(slot) => @reopen(slot)
    :older_pieces => @light.show_older()
  }
}

// Returns the picture, unless it's blank or counts as saved.
pub fn App.unsaved(self) -> Picture? {
  claim result == if @has_nothing_to_lose() { none } else { @drawing.picture() }

  sheet = @drawing.picture()
  if sheet.is_blank() or @cards.name_for(sheet) is not none { none } else { sheet }
}

pub spec fn App.has_nothing_to_lose(self) -> Bool {
  sheet = @drawing.picture()
  @is_on_checked_card() or every dot: Dot { sheet.at(dot) == :wash(:paper) }
}

pub spec fn App.is_on_checked_card(self) -> Bool {
  @cards.checked is some(card) and card.picture == @drawing.picture()
}

pub spec fn App.differs_only_in_card(self, other: App) -> Bool {
  self == App { ..other, cards: @cards }
}

// The picture has just been written to the card of this name.
pub fn App.note_saved(edit self, name: Str) { @cards.note_saved(@card_named(name)) }

// The picture has just been found on the card of this name, or on none.
pub fn App.note_checked(edit self, found: Text?) {
  @cards.note_checked(found.map(name => @card_named(name)))
}

fn App.card_named(self, name: Str) -> Card { Card { name, picture: @drawing.picture() } }

fn App.card_notice(self) -> Text? {
  claim (result is not none) == @is_on_checked_card()

  name = try @cards.name_for(@drawing.picture())
  "Your card is saved as {name}."
}

// Whether the choice puts another sheet in the place of this one.
pub fn App.is_left_by(self, choice: Choice) -> Bool {
  choice is :new_sheet or (choice is :reopen(slot) and @other_piece(slot) is not none)
}

// The piece that's listed in this slot, unless it's the one on the table.
fn App.other_piece(self, slot: Slot) -> Frozen<Entry>? {
  entry = try @light.pieces.at(slot)
  if entry.is_on_table { none } else { entry }
}

fn App.start_new_sheet(edit self) {
  @change_sheet(
    Piece { drawing: Drawing.new(@drawing.pattern), is_pen_down: true, length: @length },
    none,
  )
}

fn App.reopen(edit self, slot: Slot) {
  entry = @other_piece(slot) else return @open(:draw)
  @change_sheet(entry.record.version.piece, copy entry)
}

fn App.change_sheet(edit self, piece: Piece, reopened: Frozen<Entry>?) {
  if @unsaved() is not none {
    @notice = "This picture isn't saved yet."
    return
  }

  @notice = @card_notice() else ""
  @sheet_number += 1
  @reopened = reopened
  @cards.change_sheet(reopened?.record.card)
  @drawing = piece.drawing
  @is_pen_down = piece.is_pen_down
  @length = piece.length
  @open(:draw)
}

// The drawing that picking this slot would leave on the table.
pub fn App.drawing_in(self, slot: Slot) -> Drawing {
  @other_piece(slot)?.record.version.piece.drawing else @drawing
}

// The piece that's lit, or the drawing as the pattern or Color the rest that's lit would leave it.
pub fn App.preview(self) -> Drawing {
  if @light.lit() is :reopen(slot) { return @drawing_in(slot) }
  var shown = copy @drawing
  if @light.lit() is :switch_to(pattern) { shown.switch_to(pattern) }
  if @light.lit() is :color_rest { _ = shown.color_rest() }
  shown
}

// The stroke that the pen would make in this direction.
pub fn App.stroke(self, direction: Direction) -> Stroke {
  @drawing.pen().stroke(direction, @length.steps)
}

fn App.set_pace(edit self, pace: Pace) {
  @pace = pace
  @notice = "The light stays for {pace} on each choice."
}

fn App.move_pen(edit self, direction: Direction) {
  stroke = @stroke(direction)
  if stroke.size == 1 {
    @notice = "The pen is at the edge of the paper."
  } else {
    @drawing.add(if @is_pen_down { :line(stroke) } else { :travel(stroke) })
  }
}

// Returns a dot in the chosen shape, or none if the sheet is all ink.
pub fn App.spot(self) -> Dot? {
  claim terminates
  claim never panics
  claim if result is some(spot) {
    @drawing.picture().at(spot) is not :ink
  } else {
    every dot: Dot { @drawing.picture().at(dot) is :ink }
  }

  @spot_on(@drawing.picture())
}

// The same, for a caller that has the picture already.
pub fn App.spot_on(self, sheet: Picture) -> Dot? {
  if sheet.at(@chosen) is :ink { sheet.spots().first() } else { @chosen }
}

fn App.choose_shape(edit self, spot: Dot) {
  @chosen = spot
  @is_glowing = true
}

fn App.hop(edit self) {
  claim never panics

  sheet = @drawing.picture()
  spots = sheet.spots()
  from = @spot() else return @note_no_shapes()
  homes = sheet.shape_at(from)
  prove every spot in spots { homes.has(spot) == sheet.are_joined(spot, from) } by {
    picture.joined_both_ways(sheet, spot, from)
  }

  position = spots.find_where(spot => homes.has(spot)) else panic("every shape has a spot")
  prove every i, spot in spots {
    if sheet.are_joined(spot, from) { i == position }
  } by {
    picture.joined_through(sheet, spot, from, spots[position])
  }

  @choose_shape(spots[(position + 1) % spots.size])
  if spots.size == 1 { @notice = "Lines that meet will make more shapes." }
}

fn App.paint(edit self, color: Color) {
  chosen = @spot() else return @note_no_shapes()
  @drawing.color(chosen, color)
  @show_new_color()
}

fn App.color_rest(edit self) {
  if @drawing.color_rest() { return @show_new_color() }
  if @spot() is none { return @note_no_shapes() }
  @notice = "Every shape has a color already."
}

fn App.show_new_color(edit self) {
  @is_glowing = false
  @light.open(:color)
}

fn App.note_no_shapes(edit self) { @notice = "The lines have left no room for color." }

fn App.open(edit self, page: Page) {
  @light.open(page)
  if page is :color {
    sheet = @drawing.picture()
    spots = sheet.spots()
    first_bare = spots.first_where(spot => sheet.at(spot) == :wash(:paper))
    @choose_shape(first_bare else spots.first() else return @note_no_shapes())
  }
}

// Undoing a color goes back to its shape, ready for another. For several, that's the first.
fn App.undo(edit self) {
  if @drawing.marks.last()?.fill_at(0) is some(fill) { @choose_shape(fill.spot) }
  if not @drawing.undo() { @notice = "There's nothing to undo." }
}
