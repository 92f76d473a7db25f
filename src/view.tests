// A Session runs the view with no terminal.
import ./samples { small_house }

fn game_after(keys: Str) -> Game {
  var game = Game(small_house()), session = ui.Session.new((80, 24))
  session.send_keys(keys)
  _ = session.render((edit provider) => with ui.View = edit provider { show(edit game) })
  game
}

test "the arrows and hjkl both walk" {
  expect game_after("hkjl").trail.map(step => step.side) == [:west, :north, :south, :east]
  expect game_after("\x1b[D\x1b[A\x1b[B\x1b[C") == game_after("hkjl")
}

test "u winds back one step, and r all of them" {
  expect game_after("hku").house == game_after("h").house
  expect game_after("hkr").house == small_house()
}
