// What each key does on the map. In cottage 1, the player starts in the Pantry, east of a notebook.
import ./sittings { unkept }

test "the first game in README.md runs as it says" {
  var window = unkept(:cottage, 1).then("lhlh")
  expect window.room_name() == "Pantry" and window.screen.contains("│ ●○○     ┬┬ ●●○     ┬┬ ●●○")
  for (key, room, page) in [("h", "Gallery", "│ 1. "), ("k", "Nursery", "│ 2. ")] {
    window.press(key)
    expect window.room_name() == room and window.shows(page)
    window.press("\r")
  }

  window.press("l")
  expect window.shows("So the Nursery drives the Pantry! So the Pantry drives the Stair!")
  window.press("k")
  expect window.shows("The attic!") and window.shows("Best       00008")
}

test "the arrows and hjkl both walk" {
  expect unkept(:cottage, 1).then("h\rk\rl").state.game.trail.map(step => step.side)
    == [:west, :north, :east]
  expect unkept(:cottage, 1)
    .then("\x1b[D\r\x1b[A\r\x1b[B\x1b[C")
    .is_same_as(unkept(:cottage, 1).then("h\rk\rjl"))
}

test "u winds back one step, and r and y all of them" {
  expect unkept(:cottage, 1, "hku").state.game.house == unkept(:cottage, 1, "h").state.game.house
  expect unkept(:cottage, 1, "hkry").state.game.house == unkept(:cottage, 1).state.game.house
}

test "t gives a tip, and takes no step" {
  window = unkept(:cottage, 1, "t")
  expect window.screen.contains("speaking tube: \"Go ") and window.state.game.trail.is_empty()
}

test "f takes the steps ahead again, one at a time" {
  nothing = unkept(:villa, 13, "f").screen
  expect nothing.lines().has("There's no step to take again.") and not nothing.contains("Ahead")

  var window = unkept(:villa, 13, "klluu")
  expect window.room_name() == "Study"
  window.press("f")
  expect window.screen.lines().has("The Study turns behind you.")
  window.expect_listed(["Steps      00002", "Ahead      00001"])

  window.press("f")
  expect window.screen.lines()
    .has("The Vault comes full circle. You hear a rumble far to the south-west.")
  expect window.room_name() == "Stair" and not window.screen.contains("Ahead")
  window.expect_listed(["Steps      00003"])
}

test "a step that's taken again is heard with what has been learned since" {
  window = unkept(:villa, 13, "klluuuff").then("f")
  expect window.screen.lines()
    .has("The Vault comes full circle. You hear a rumble from the Workshop.")
  game = window.state.game
  workshop = game.house.rooms.find_where(each => each.name is :workshop) else panic("it has one")
  expect game.shown_dial(workshop) == 2
  expect window.is_same_as(unkept(:villa, 13, "klluuukll"))
}

test "the same step by hand, a refused step, a tip and a page all leave the rest ahead" {
  unkept(:cottage, 1, "lhlhuuu").expect_listed(["Steps      00001", "Ahead      00003"])
  for keys in ["h", "hk", "hkt", "hktb"] {
    unkept(:cottage, 1, "lhlhuuu{keys}").expect_listed(["Steps      00002", "Ahead      00002"])
  }

  window = unkept(:cottage, 1, "lhlhuuuhktbff")
  expect window.room_name() == "Pantry" and window.state.game.trail.size == 4
}

test "a different step drops all the steps ahead" {
  window = unkept(:cottage, 1, "lhlhuuuk")
  expect window.room_name() == "Chapel" and window.state.game.trail.size == 2
  expect not window.screen.contains("Ahead")
  expect window.then("f").screen.lines().has("There's no step to take again.")
  expect unkept(:cottage, 1, "lhlhuuukfuuff").room_name() == "Chapel"
}

test "after a restart, f goes all the way to the attic, and does nothing there" {
  var window = unkept(:cottage, 1, "lhlhhklkuur")
  expect window.screen.contains("Wind back 6 steps?")

  window.press("y")
  for row, wanted in ["Steps      00000", "Best       00008", "Ahead      00008", "Notebooks  □□"] {
    expect window.screen.lines()[2 + row].ends_with(wanted)
  }

  for _ in 0..8 {
    window.press("f")
    expect window.state.sheet is none
  }

  expect window.state.game.trail.size == 8 and window.screen.contains("The attic!")
  expect unkept(:cottage, 1, "lhlhhklkuuryffffffff").then("f").is_same_as(window)
}

test "with nothing ahead, f still warns a player who is shut in" {
  expect unkept(:villa, 30, "hf").screen
    .lines()
    .has("There's no step to take again. You're shut in. Press u to wind back.")
}

test "nobody walks while a sheet is open" {
  expect unkept(:cottage, 1, "?hl").state.game.trail.is_empty()
}

type Choices = List<u8> where it.size <= 30

test "any keys can be pressed on a screen of any size" (columns: u8, rows: u8, choices: Choices) {
  var window = unkept(:villa, 1, "", (Int(columns), Int(rows)))
  for choice in choices {
    window.press_any(choice)
    expect window.screen.lines().size <= rows
  }
}
