// Helpers that play the real view, alone or with the keeper on whatever disk the test provides.
import clock
import file_details
import io
import system { FakeEnv }
import tasks
import extra/term_ui as ui
import ./app { App }
import ./builder { Plan, Puzzle }
import ./game { Game }
import ./keeper
import ./shelf
import ./stamp { Stamp }
import ./stay { Stay }
import ./view

pub const home: Path = "/home/ada/.local/state/odometer-house"

pub const unread = "Your last visit couldn't be read."

pub fn at_home() -> FakeEnv { FakeEnv { vars: Map.of_pairs([("HOME", "/home/ada")]) } }

// The clocks of a machine. Each reading takes a millisecond, so no two keys come at the same time.
pub shared type Machine {
  pub wall: Moment = Moment.from_seconds(1_800_000_000),
  pub up_ms: Int = 60_000,
}

pub Machine is Clock {
  fn now(edit self) -> Moment {
    @wait(1ms)
    @wall
  }

  fn monotonic(edit self) -> MonotonicTime { clock.any_tick(@monotonic_micros() / 1000) }

  fn monotonic_micros(edit self) -> Int {
    @wait(1ms)
    @up_ms * 1000
  }
}

pub fn Machine.wait(edit self, time: Duration) {
  @wall += time
  @up_ms += time.ms()
}

// Every window has to be closed first.
pub fn Machine.restart(edit self) {
  @wall += 1m
  @up_ms = 60_000
}

const away: Path = "/home/ada/away"

// What's left in the place of a folder that's out of reach.
pub type StandIn = plain_file | dangling_link | nothing

pub fn block(stand_in: StandIn = :plain_file) {
  io.make_private_folders(home)
  io.rename(home, away)
  match stand_in {
    :plain_file => io.save(home, "a plain file")
    :dangling_link => file_details.make_symlink("/mnt/odometer-house", home)
    :nothing => {}
  }
}

pub fn mend() {
  io.remove_tree(home)
  io.rename(away, home)
}

pub fn names_set_aside() -> List<Text> {
  io.list_names(home).filter(name => name.contains("damaged"))
}

// Saves a game as a window does that has been open since before anything was kept.
pub fn keep(puzzle: Puzzle, take played: Game) {
  _ = tasks.sleep(1ms)  // A simulated machine may only just have started.
  var saved = take played, stay = Stay { synced_at: Stamp { ..Stamp.now(), uptime: 0s } }
  saving = shelf.save(puzzle, edit saved, edit stay, Clock.now())
  if saving.failure is some(failure) { fail failure }
}

// One run of the program. Dropping it is like killing it.
pub type Window {
  pub state: App,
  pub session: ui.Session,
  pub screen: Text = "",
  pub highlighted: Text = "",
  has_keeper: Bool,
}

// Shows this state with no keeper, so it needs no disk, and an errand is left waiting.
pub fn Window.new(take state: App, screen_size: (Int, Int) = (80, 24)) -> Window {
  Window { state, session: ui.Session.new(screen_size), has_keeper: false }.then("")
}

// Plays these keys in a new house, with no keeper.
pub fn unkept(
  plan: Plan,
  number: Int,
  keys: Str = "",
  screen_size: (Int, Int) = (80, 24),
) -> Window {
  var window = Window(App(plan, number), screen_size)
  window.play(keys)
  window
}

// Returns the state at the end of a house's tour.
pub fn toured(plan: Plan, number: Int) -> App {
  var state = App(plan, number)
  for side in copy state.puzzle.tour { state.game.walk(side) }
  state
}

// Starts the program, and leaves any help open.
pub fn launch(
  size: Plan? = none,
  number: Int? = none,
  screen_size: (Int, Int) = (80, 24),
) -> Window {
  state = keeper.start(size, number)
  Window { state, session: ui.Session.new(screen_size), has_keeper: true }.then("")
}

// Starts the program and types these keys.
pub fn sitting(
  plan: Plan,
  number: Int,
  keys: Str = "",
  screen_size: (Int, Int) = (80, 24),
) -> Window {
  var window = launch(plan, number, screen_size)
  if window.state.sheet is :help { window.press("\r") }
  window.play(keys)
  window
}

// Returns a window that has saved step 1 of villa 13, and failed to save step 2.
pub fn behind_in_villa() -> Window {
  var window = sitting(:villa, 13, "k")
  block()
  window.play("l")
  mend()
  window
}

// Types these keys all at once, and draws the screen.
pub fn Window.press(edit self, keys: Str) {
  has_keeper = @has_keeper
  edit state = @state
  @session.send_keys(keys)
  frame = @session.render((edit provider) => with ui.View = edit provider {
    view.show(edit state)
    if has_keeper { keeper.attend(edit state) }
  })

  (@screen, @highlighted) = (frame.text(), ui.highlighted_text(frame))
}

// Returns the window once these keys are pressed. Unlike `play`, it leaves a page open.
pub fn Window.then(take self, keys: Str) -> Window {
  var window = take self
  window.press(keys)
  window
}

// Types one key at a time, and closes the notebooks whenever they open.
pub fn Window.play(edit self, keys: Str) {
  for key in keys.chars {
    @press("{key}")
    if @state.sheet is :notebooks(_) { @press("\r") }
  }
}

// Presses one of the keys that do something just now.
pub fn Window.press_any(edit self, choice: u8) {
  events = @session.active_events()
  @session.send_event(events[choice % events.size])
  @press("")
}

pub fn Window.wait(edit self, time: Duration) {
  @session.advance(time)
  @press("")
}

pub fn Window.shows(self, text: Str) -> Bool { @screen.lines().join(" ").contains(text) }

pub fn Window.house_name(self) -> Text { "{@state.puzzle.plan.name} {@state.puzzle.number}" }

pub fn Window.room_name(self) -> Str { @state.game.house.title(@state.game.house.player) }

pub fn Window.is_same_as(self, other: Window) -> Bool {
  @state == other.state and @screen == other.screen
}

// Expects that each of these is a whole line of the ledger.
pub fn Window.expect_listed(self, lines: [Str]) {
  for wanted in lines {
    expect @screen.lines().any(line => line.ends_with(" {wanted}"))
  }
}
