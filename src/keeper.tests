// Starting, coming back and saving, with one window at a time. windows.tests has several.
import file_details
import io
import system { FakeDisk }
import ./keyboard { key_for }
import ./room { Name }
import ./sittings { Machine, Window, at_home, home, launch, sitting }
import ./story

with Env = at_home(), Clock = Machine {}, Fs, Disk, FileInfo, FileControl = FakeDisk.new()

// Returns the dial that the map shows for a room, and its real one.
fn dials(window: Window, name: Name) -> (Int?, Int) {
  played = window.state.game
  index = played.house.rooms.find_where(each => each.name == name) else panic("it has that room")
  (played.shown_dial(index), played.house.dial(index))
}

test "coming back keeps the trail, the clues and each room as it was last seen" {
  _ = sitting(:villa, 13, "kllq")
  var window = launch()
  expect window.state.sheet is none and window.state.rumbling_room() is none
  expect window.screen.lines().has("You're back in the Stair.")
  expect window.shows("Steps      00003") and window.shows("Vault → Lib? Orr? Wor?")
  expect dials(window, :workshop) == (some(1), 2)

  window.play("uuu")
  expect window.shows("Steps      00000") and window.shows("So the Vault drives the Workshop!")

  again = launch(:villa, 13)
  expect again.shows("You're back in the Workshop.") and again.shows("Steps      00000")
  expect again.shows("Vault → Workshop") and dials(again, :vault).0 == 3
}

test "coming back keeps the pages that were read on steps since wound back" {
  _ = sitting(:villa, 30, "luq")
  var window = launch(:villa, 30)
  expect window.state.sheet is none and window.shows("Notebooks  □□□")
  window.press("b")
  expect window.shows("│ 1. ") and not window.shows("│ 2. ")
  window.press("\rl")
  expect window.state.sheet is none
  window.press("uh")
  expect window.shows("│ 2. ")
  expect launch(:villa, 30)
    .shows("You're back in the Ballroom. You're shut in. Press u to wind back.")
}

test "coming back keeps the steps ahead" {
  _ = sitting(:villa, 13, "klluuq")
  var window = launch()
  expect window.shows("Ahead      00002")
  window.play(each("l", "f"))
  expect launch().shows("Steps      00002") and launch().shows("Ahead      00001")
}

test "coming back to the attic tells the ending, and keeps the best" {
  _ = sitting(:cottage, 1, "lkjhlhhklkrylhlhhklkrylkjhlkjkjhhklkq")
  var window = launch()
  expect window.shows("The attic!") and window.shows("Steps      00014")
  window.play("u")
  expect window.state.game.house.title(window.state.game.house.player) == "Stair"
  expect window.shows("Best       00008")
  window.play("ry")
  expect launch().shows("Steps      00000") and launch().shows("Best       00008")
}

test "a house with a negative number is kept like any other" {
  _ = sitting(:villa, -5, "kq")
  expect io.exists("{home}/villa--5")
  expect launch().shows("villa no. -5") and launch().shows("Steps      00001")
}

test "with nothing kept, it starts in a cottage with the help open" {
  window = launch()
  expect window.state.puzzle.plan is :cottage and window.state.sheet is :help
}

test "a house isn't kept until a step is taken in it" {
  expect sitting(:cottage, 1, "jurtf").state.game.trail.is_empty() and Fs.files.is_empty()
  _ = sitting(:cottage, 1, "lu")
  expect launch().shows("You're back in the Pantry.")
}

test "a size alone, or n, gives a house that isn't kept" {
  _ = sitting(:villa, 13, "k")
  io.save("{home}/villa-14", "damaged")
  Random.below.answer_next(12)
  expect launch(:villa).house_name() == "villa 15"

  var window = sitting(:cottage, 1, "ln")
  Random.below.answer_next(12)
  window.press("2")
  expect window.house_name() == "villa 15" and window.state.sheet is none
  expect window.state.game == App(:villa, 15).game
  expect launch(:cottage, 1).shows("Steps      00001")
}

test "a damaged house starts afresh, says so, and is set aside" {
  _ = sitting(:villa, 13, "kllq")
  for _, edit contents in Fs.files { contents.truncate(contents.size / 2) }
  damaged = io.read("{home}/villa-13")
  var window = sitting(:villa, 13, screen_size: each((80, 24), (40, 14)))
  expect window.shows("Your last visit couldn't be read.")
  expect window.state.game.visit() == App(:villa, 13).game.visit()

  window.play("kq")
  expect launch(:villa, 13).shows("Steps      00001") and Fs.files.values().has(damaged)
}

test "no arguments pass over a damaged house, and leave it alone" {
  _ = sitting(:cottage, 1, "l")
  _ = sitting(:villa, 13, "k")
  io.save("{home}/villa-13", "damaged")
  expect launch().house_name() == "cottage 1" and io.read_text("{home}/villa-13") == "damaged"
}

test "with a plain file for a folder, or no folder at all, play goes on unsaved" {
  io.save("/plain", "a plain file")
  Env.vars = each(Map.of_pairs([("XDG_STATE_HOME", "/plain")]), Map())
  var window = sitting(:villa, 13, "kll", each((80, 24), (40, 14)))
  expect window.shows("Not saved") and window.state.game.trail.size == 3
  expect not sitting(:villa, 13).shows("couldn't be read")

  for sheet in ["b", "?", "n", "r"] {
    window.press(sheet)
    expect window.shows("Not saved")
    window.press("\r")
  }

  window.press("q")
  expect window.session.has_quit() and Fs.files.size == 1
  expect io.read_text("/plain") == "a plain file"
}

test "Not saved shows until a save works, and that one has every step" {
  var window = sitting(:villa, 13, "k")
  expect not window.shows("Not saved")
  Fs.free_bytes = 0
  window.play("lt")
  expect window.shows("Not saved")
  expect launch().shows("Steps      00001") and launch().shows("Not saved")

  Fs.free_bytes = 1 << 20
  window.play("l")
  expect not window.shows("Not saved") and launch().shows("Steps      00003")
}

test "a folder that can't be written still gives up its houses" {
  _ = sitting(:villa, 13, "kll")
  file_details.chmod(home, 0o500)
  var window = launch()
  expect window.shows("You're back in the Stair.") and window.shows("Not saved")
  window.play("uv")
  expect window.shows("step 3")
}

type Keys = List<u8> where it.size <= 40

test "leaving and coming back after every key changes nothing" (
  plan: Plan,
  number: u8,
  keys: Keys,
) {
  set_time_limit(120s)
  var stayed = App(plan, number)
  for key in keys {
    var window = sitting(plan, number)
    opening = copy window.state.game.news
    match key % 13 {
      0 | 10 => {
        window.play("u")
        stayed.wind_back()
      }
      1 => {
        window.play("ry")
        stayed.restart()
      }
      11 | 12 => {
        window.play("f")
        stayed.redo()
      }
      else => {
        side = room.Side.all[key % 4]
        window.play(key_for(side))
        stayed.walk(side)
      }
    }

    expect window.state.game.house == stayed.game.house
      and window.state.game.trail == stayed.game.trail
    expect window.state.game.visit() == stayed.game.visit()

    // A key that does nothing leaves the opening words.
    if window.state.game.news != opening {
      expect story.narration(window.state.game) == story.narration(stayed.game)
    }
  }
}
