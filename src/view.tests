// A Session runs the view with no terminal.
import ./builder { Plan }
import ./game
import ./samples

fn render(edit session: ui.Session, edit state: App) -> Text {
  session.render((edit provider) => with ui.View = edit provider { show(edit state) }).text()
}

// Types into the first cottage, where the player starts in the Pantry, east of a notebook.
fn after(keys: Str) -> (App, Text) {
  var state = App(:cottage, 1), session = ui.Session.new((80, 24))
  session.send_keys(keys)
  screen = render(edit session, edit state)
  (state, screen)
}

test "the arrows and hjkl both walk" {
  expect after("h\rk\rl").0.game.trail.map(step => step.side) == [:west, :north, :east]
  expect after("\x1b[D\r\x1b[A\r\x1b[B\x1b[C") == after("h\rk\rjl")
}

test "u winds back one step, and r all of them" {
  expect after("h\rk\ru").0.game.house == after("h").0.game.house
  expect after("h\rk\rr").0.game.house == after("").0.game.house
}

test "a notebook opens when it's first found, and again at b" {
  expect after("h").1.contains("I gave the Stair")
  expect not after("h\r").1.contains("I gave the Stair") and after("h\ruh").0.sheet is none
  expect after("h\rb").1.contains("I gave the Stair") and after("b").1.contains("haven't found")
}

test "a ripple lights up one room after another, and then stops" {
  var state = App(:cottage, 1), session = ui.Session.new((80, 24))
  state.game = game.Game(samples.small_house())
  session.send_keys("h\rkl")
  for name in ["Library", "Stair", ""] {
    frame = session.render((edit provider) => with ui.View = edit provider { show(edit state) })
    lit = state.game.house.rooms.filter(
      each => ui.highlighted_text(frame).contains(each.name.title)
    )
    expect lit.map(each => each.name.title).join(" ") == name
    session.advance(ripple_beat)
  }

  expect session.next_timeout() is none
}

test "t gives a tip, and takes no step" {
  (state, screen) = after("t")
  expect screen.contains("speaking tube: \"Go ") and state.game.trail.is_empty()
}

test "nobody walks while a sheet is open" { expect after("?hl").0.game.trail.is_empty() }

test "the help fits on the screen" {
  screen = after("?").1
  expect screen.contains("An inventor built") and screen.contains("close")
}

test "n offers each size of house, and Esc keeps this one" {
  expect after("ln3").0.puzzle.plan is :manor and after("ln3").0.game.trail.is_empty()
  expect after("ln\x1b") == after("l")
}

test "each house can be won from the keyboard, and always fits 80 by 24" {
  var state = App(each(Plan.all), each(1..=2)), session = ui.Session.new((80, 24))
  for side in copy state.puzzle.tour {
    session.send_event(:key(keys_for(side)[0], :plain))
    session.send_keys("\r")
    screen = render(edit session, edit state)
    expect state.game.house.rooms.all(each => screen.contains(each.name.title))
    expect not screen.contains("…") and screen.contains("q quit")
  }

  expect render(edit session, edit state).contains("The attic!")
}

type Choices = List<u8> where it.size <= 30

test "any keys can be pressed on a screen of any size" (columns: u8, rows: u8, choices: Choices) {
  var state = App(:villa, 1), session = ui.Session.new((Int(columns), Int(rows)))
  _ = render(edit session, edit state)
  for choice in choices {
    events = session.active_events()
    session.send_event(events[choice % events.size])
    expect render(edit session, edit state).lines().size <= rows
  }
}
