// What the screen mustn't give away. Each test plays two houses that the player can't tell apart.
import ./app { App }
import ./builder { Plan }
import ./game { Game }
import ./house { House }
import ./model
import ./odometer { Odometer }
import ./sittings { Window }

// Returns the same house, with the rooms of the long ripple and the stair listed last.
fn relisted(puzzle: builder.Puzzle) -> House {
  (start, cut) = (puzzle.start, puzzle.plan.stair() + 1)
  settings = start.odometer.wheels.map(wheel => wheel.setting)
  House(
    start.rooms[cut..] + start.rooms[..cut],
    Odometer(settings[cut..] + settings[..cut]),
    (start.player - cut).floor_mod(start.rooms.size),
  )
}

// Returns the map and the ledger, from a screen that's tall enough for any ending.
fn above_ending(state: App) -> Text {
  screen = Window(state, (80, 30)).screen
  "{screen.cut_text("The attic!").0}"
}

// Only the pages and the ending may tell which rooms come first.
fn expect_order_hidden(plan: Plan, seed: Int) {
  var state = App(plan, seed)
  var other = App { ..state, game: Game(relisted(state.puzzle)) }
  for move in model.wander(state.puzzle, seed) {
    model.play(edit state.game, move)
    model.play(edit other.game, move)
    has_clues = match state.game.news {
      :walked(step, new_links) => step.last_turned > step.from or not new_links.is_empty()
      :arrived(new_links) | :wound_back(new_links) => not new_links.is_empty()
      :refused(_, _) | :nothing_ahead | :advised(_) | :returned => false
    }

    if state.game.house.is_won() {
      expect above_ending(state) == above_ending(other)
    } else if has_clues {
      expect Window(state).screen == Window(other).screen
    }
  }
}

test "the screen doesn't follow the hidden order of the rooms" (plan: Plan, seed: u16) {
  set_time_limit(120s)
  expect_order_hidden(plan, seed)
}

test "two links that one step establishes don't give away the hidden order" {
  expect_order_hidden(:manor, 7)
}

test "a link that the step into the attic establishes doesn't give away the hidden order" {
  expect_order_hidden(:manor, 48944)
}

// Returns the same house, with one room starting some quarters further round.
fn with_room_turned(start: House, index: Size, quarters: Int) -> House {
  var settings = start.odometer.wheels.map(wheel => wheel.setting)
  settings[index].dial = (settings[index].dial + quarters) % 4
  House(start.rooms, Odometer(settings), start.player)
}

// Returns the rooms that the latest step turned.
fn turned_rooms(game: Game) -> (Size, Size)? {
  if game.news is :walked(step, _) { some((step.from, step.last_turned)) } else { none }
}

// Plays two houses that differ in one room's dial. Until that room is seen or sets off a different
// ripple, the player has no way to tell them apart, so the screen mustn't either.
fn expect_dial_hidden(puzzle: builder.Puzzle, index: Size, quarters: Int) {
  var state = App { puzzle, game: Game(puzzle.start) }
  var other = App { puzzle, game: Game(with_room_turned(puzzle.start, index, quarters)) }
  for move in model.wander(puzzle, puzzle.number) {
    model.play(edit state.game, move)
    model.play(edit other.game, move)
    is_seen = [state.game, other.game].any(game => game.chart.last_seen[index] is not none)
    if is_seen or turned_rooms(state.game) != turned_rooms(other.game) { return }
    if turned_rooms(state.game) is some((first, last)) and first < last {
      expect Window(state).screen == Window(other).screen
    }
  }
}

test "the screen doesn't depend on the dial of a room that hasn't been seen" (
  plan: Plan,
  seed: u16,
) {
  set_time_limit(120s)
  puzzle = builder.build(plan, seed)
  for index in 0..puzzle.start.rooms.size {
    for quarters in 1..=3 { expect_dial_hidden(puzzle, index, quarters) }
  }
}
