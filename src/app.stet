// The state of the interface: the game, and the sheet that's laid over it, if any.
import ./address { Address }
import ./book { Book }
import ./builder { Plan, Puzzle }
import ./game { Game }
import ./notice { Notice }
import ./order { Rank }
import ./room { Side }
import ./stamp { Stamp }
import ./stay { Stay }
import ./story { Telling }

// The notebooks open at their first page when they're asked for, and fall open at a new one.
pub type Page = first | newest

pub type Sheet = help | notebooks(opens_at: Page) | new_house | restart | book | forget(Address)

// What a key has asked for that takes the disk. The keeper does it before the next key.
pub type Errand = save | new_house(Plan) | open_book | return_to(Address) | forget(Address) | quit

pub data App {
  puzzle: Puzzle,
  game: Game,
  sheet: Sheet? = none,
  // The map plays a ripple back one room at a time, and this counts the rooms that it has passed.
  rooms_played_back: Size = 0,
  book: Book = Book {},
  errand: Errand? = none,
  stay: Stay = Stay {},
  notice: Notice = :hidden,
  // The warning outlasts a move to another house, and the change that wasn't saved doesn't.
  has_save_failed: Bool = false,
  // The highest rank in the book that this window has read from the houses' files.
  top_rank: Rank = order.lowest_rank,
}

pub fn App.new(plan: Plan, number: Int) -> App {
  puzzle = builder.build(plan, number)
  App { game: Game(puzzle.start), puzzle }
}

pub fn App.start_afresh(edit self, take puzzle: Puzzle, now: Stamp) {
  @game = Game(puzzle.start)
  @puzzle = puzzle
  @rooms_played_back = 0
  @stay = Stay { synced_at: now }
}

// A notebook falls open the first time that the player picks it up.
pub fn App.walk(edit self, side: Side) {
  (pages_before, steps_before) = (@game.pages_read(), @game.trail.size)
  @game.walk(side)
  @notice.follow(:played)
  @rooms_played_back = 0
  if @game.pages_read() > pages_before { @sheet = :notebooks(:newest) }
  @save_if_moved(steps_before)
}

// No page falls open, since the player has been this way before.
pub fn App.redo(edit self) {
  steps_before = @game.trail.size
  @game.redo()
  @notice.follow(:played)
  @rooms_played_back = 0
  @save_if_moved(steps_before)
}

pub fn App.wind_back(edit self) {
  steps_before = @game.trail.size
  @game.wind_back()
  @notice.follow(:wound_back)
  @save_if_moved(steps_before)
}

pub fn App.restart(edit self) {
  steps_before = @game.trail.size
  @game.restart()
  @notice.follow(:played)
  @save_if_moved(steps_before)
}

pub fn App.ask_for_tip(edit self) {
  @game.ask_for_tip(@puzzle.tour)
  @notice.follow(:played)
}

// A key that changes nothing mustn't keep a house, or overwrite what another window has saved.
fn App.save_if_moved(edit self, steps_before: Size) {
  if @game.trail.size != steps_before { @errand = :save }
}

// This asks first if there's a walk to wind back.
pub fn App.ask_to_restart(edit self) {
  if @game.trail.is_empty() { @restart() } else { @sheet = :restart }
}

pub fn App.words(self, telling: Telling) -> Text {
  @notice.put_before(story.narration(@game, telling))
}

// Returns the room that the playback of the latest step's ripple has reached, until it's over.
pub fn App.rumbling_room(self) -> Size? {
  :walked(step, _) = @game.news else return none
  reached = step.from + 1 + @rooms_played_back
  if reached <= step.last_turned { some(reached) } else { none }
}
