// The state of the interface: the game, and the sheet that's laid over it, if any.
import ./builder { Plan, Puzzle }
import ./game { Game }
import ./room { Side }

pub type Sheet = help | notebooks | new_house | restart

pub data App {
  puzzle: Puzzle,
  game: Game,
  sheet: Sheet? = none,
  // The map plays a ripple back one room at a time, and this counts the rooms that it has passed.
  ripple_beat: Size = 0,
}

pub fn App.new(plan: Plan, number: Int) -> App {
  puzzle = builder.build(plan, number)
  App { game: Game(puzzle.start), puzzle }
}

// A notebook falls open the first time that the player picks it up.
pub fn App.walk(edit self, side: Side) {
  pages_before = @game.pages_read()
  @game.walk(side)
  @ripple_beat = 0
  if @game.pages_read() > pages_before { @sheet = :notebooks }
}

// There's no redo, so this asks first if there's a walk to lose.
pub fn App.ask_to_restart(edit self) {
  if @game.trail.is_empty() { @game.restart() } else { @sheet = :restart }
}

// Returns the room that the playback of the latest step's ripple has reached, until it's over.
pub fn App.rumbling_room(self) -> Size? {
  :walked(step, _) = @game.news else return none
  reached = step.from + 1 + @ripple_beat
  if reached <= step.last_turned { some(reached) } else { none }
}

// Returns a short number, which is easy to pass on to a friend.
pub fn random_house_number() -> Int { 1 + Random.below(99_999) }
