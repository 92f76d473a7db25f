// What becomes of a kept house among several windows, a folder that comes and goes, and a clock
// that gets set. order.tests has what these do to the book, and diary.tests draws more such cases.
import file_details
import io
import system { FakeDisk }
import ./sittings {
  Machine, StandIn, Window, at_home, behind_in_villa, block, home, launch, mend, names_set_aside,
  sitting, unread,
}

with Env = at_home(), Clock = Machine {}, Fs, Disk, FileInfo, FileControl = FakeDisk.new()

fn expect_charted_villa(window: Window) {
  expect window.shows("You're back in the Stair.") and window.shows("Steps      00003")
  expect window.shows("Vault → Workshop") and not window.shows("Not saved")
}

test "of two windows in one house the later change wins, and the lower best survives" {
  var first = sitting(:cottage, 1), second = sitting(:cottage, 1)
  first.play("lhlhhklk")
  second.play("l")
  expect second.shows("Best       00008")

  // None of these is a change.
  first.play("jftbq")
  window = launch()
  expect window.shows("Steps      00001") and window.shows("Best       00008")
  expect window.state.game.visit() == second.state.game.visit()
}

test "of two windows, the later change's steps ahead are kept, and f with none isn't a change" {
  var first = sitting(:cottage, 1, "lhlhuuu"), second = launch(:cottage, 1)
  second.play("k")
  expect not launch().shows("Ahead")
  first.play("f")
  second.play("f")
  expect launch().state.game.visit() == first.state.game.visit()
  expect launch().shows("Ahead      00002")
}

test "choosing the house that I'm in takes up another window's later change" {
  var window = sitting(:villa, 13, "k")
  _ = sitting(:villa, 13, "ll")
  window.press("v\r")
  expect window.shows("Steps      00003")
}

test "a visit that was out of reach when I opened its house is set aside, and can be brought back" {
  _ = sitting(:villa, 13, "klluuufffq")
  first_visit = io.read("{home}/villa-13")
  block(each(StandIn.plain_file, :dangling_link))
  var window = sitting(:villa, 13, "k")
  expect window.shows("Not saved")

  mend()
  window.play("l")
  expect window.shows("Steps      00002") and not window.shows("Vault → Workshop")
  expect window.shows("{unread} The Study turns behind you.") and not window.shows("Not saved")
  expect io.read("{home}/villa-13.damaged-1") == first_visit

  window.play("q")
  io.rename("{home}/villa-13.damaged-1", "{home}/villa-13")
  expect_charted_villa(launch(:villa, 13))
}

test "an unread visit is set aside if nothing was in the folder's place, and its best survives" {
  _ = sitting(:cottage, 1, "lhlhhklkq")
  winning_visit = io.read("{home}/cottage-1")
  block(:nothing)
  var window = sitting(:cottage, 1)
  mend()
  window.play("l")
  expect window.shows("Steps      00001") and window.shows("Best       00008")
  expect window.shows(unread) and io.read("{home}/cottage-1.damaged-1") == winning_visit
}

test "a visit that was first kept after I opened its house isn't set aside" {
  var first = sitting(:cottage, 1), second = sitting(:cottage, 1)
  first.play("lhlhhklk")
  second.play("l")
  expect second.shows("Steps      00001") and second.shows("Best       00008")
  expect not second.shows(unread) and names_set_aside().is_empty()
}

test "an unread visit is set aside whatever the clock said, and whoever has had it open since" {
  Clock.wall += each(0s, 1h, -1h)
  _ = sitting(:villa, 13, "kllq")
  Clock.wall = Machine {}.wall + 1m
  block()
  var window = sitting(:villa, 13)
  mend()
  _ = sitting(:villa, 13, each("q", "uuufffq"))
  kept = io.read("{home}/villa-13")
  Clock.wait(2h)
  window.play("k")
  expect window.shows(unread) and io.read("{home}/villa-13.damaged-1") == kept
}

test "an unread visit is set aside if it was kept as long after an earlier start of the machine" {
  Clock.wait(10m)
  _ = sitting(:villa, 13, "kllq")
  Clock.restart()
  block()
  var window = sitting(:villa, 13)
  mend()
  Clock.wait(20m)
  window.play("k")
  expect window.shows(unread) and names_set_aside().size == 1
}

test "an unread visit is set aside if I've saved in a folder that stood in for the real one" {
  _ = sitting(:villa, 13, "klluuufffq")
  first_visit = io.read("{home}/villa-13")
  block(:nothing)
  var window = sitting(:villa, 13, "k")
  if each(false, true) { window = launch() }
  mend()
  window.play("l")
  expect window.shows(unread) and io.read("{home}/villa-13.damaged-1") == first_visit
}

test "an unread visit is set aside if it can't be told which came first" {
  var window = sitting(:villa, 13)
  Clock.wall += 1h
  _ = sitting(:villa, 13, "kllq")
  Clock.wall -= 1h
  window.play("k")
  expect window.shows(unread) and names_set_aside().size == 1
}

test "I'm told that a visit was set aside even if the disk is then too full to save" {
  _ = sitting(:cottage, 1, "lhlhhklkq")
  block()
  var window = sitting(:cottage, 1)
  mend()
  Fs.free_bytes = 0
  window.play("l")
  expect window.shows(unread) and window.shows("Not saved") and names_set_aside().size == 1
  Fs.free_bytes = 1 << 20
  window.play("h")
  expect launch().shows("Steps      00002") and launch().shows("Best       00008")
}

test "choosing a house gives another window's later play, and not my unsaved step" {
  var first = behind_in_villa()
  _ = sitting(:villa, 13, "lluuufffq")
  first.press("v")
  expect first.shows("step 3")
  first.press("\r")
  expect_charted_villa(first)
  expect_charted_villa(launch())
}

test "a window that only opened the house hasn't changed it" {
  var first = behind_in_villa()
  _ = sitting(:villa, 13, "q")
  first.press("v\r")
  expect first.shows("Steps      00002") and launch().shows("Steps      00002")
}

test "choosing a house that another window has forgotten doesn't keep it again" {
  var first = behind_in_villa()
  first.press("v")
  _ = sitting(:villa, 13, "vxyq")
  first.press("\r")
  expect first.shows("You stand in the Workshop.") and not io.exists("{home}/villa-13")
}

test "choosing a house gives the later play and the lower best even if it still can't save" {
  var first = sitting(:cottage, 1, "l")
  block()
  first.play("hlhhklk")
  mend()
  _ = sitting(:cottage, 1, "hq")
  stuck = io.open_to_write("{home}/.cottage-1.lock")
  if each(false, true) { stuck.lock() } else { Fs.free_bytes = 0 }
  first.press("v\r")
  expect first.shows("Steps      00002") and first.shows("Best       00008")
  expect first.shows("Not saved")

  stuck.unlock()
  Fs.free_bytes = 1 << 20
  first.press("v\r")
  expect launch().shows("Steps      00002") and launch().shows("Best       00008")
}

test "my unsaved step gives way to another window even if it can't be told when that played" {
  var first = behind_in_villa()
  first.press("v")
  is_forgotten = each(false, true)
  Clock.wall -= 1h
  _ = sitting(:villa, 13, if is_forgotten { "vxyq" } else { "lluuufffq" })
  Clock.wall += 1h
  first.press("\r")
  if is_forgotten { expect not io.exists("{home}/villa-13") } else { expect_charted_villa(first) }
}

test "a house that's gone or damaged hasn't been forgotten, though it once was" {
  _ = sitting(:villa, 13, "kvxyq")
  var first = behind_in_villa()
  first.press("v")
  if each(false, true) {
    io.remove_tree(home)
  } else {
    io.save("{home}/villa-13", "damaged")
    _ = sitting(:villa, 13, "q")
  }

  first.press("\r")
  expect launch().shows("Steps      00002")
}

test "my own save that failed at any point isn't taken for another window's" {
  var window = sitting(:villa, 13, "k")
  Fs.failing_changes = [each(0..12)]
  window.play("l")
  Fs.failing_changes = []
  block()
  window.play("l")
  mend()
  window.press("v\r")
  expect window.shows("Steps      00003") and names_set_aside().is_empty()
}

test "another window's trying again isn't a change since I opened the house" {
  var first = behind_in_villa(), second = sitting(:villa, 13)
  block()
  second.play("ll")
  mend()
  first.press("v\r")
  second.press("v\r")
  expect second.shows("Steps      00003") and launch().shows("Steps      00003")
}

// Returns a window that has saved step 1 of cottage 1, and failed to save the rest of a win.
fn unsaved_win() -> Window {
  _ = sitting(:villa, 13, "kq")
  var window = sitting(:cottage, 1, "l")
  block()
  window.play("hlhhklk")
  mend()
  window
}

// Quitting, from the map or a sheet, choosing a size, and choosing villa 13 in the book.
const ways_to_leave: List<Text> = ["q", "bq", "vq", "n1", "vj\r"]

test "leaving a house saves a win that couldn't be saved before" {
  var window = unsaved_win()
  window.press(each(ways_to_leave))
  expect window.session.has_quit() or not window.shows("Not saved")
  again = launch(:cottage, 1)
  expect again.shows("The attic!") and again.shows("Steps      00008")
  expect again.shows("Best       00008")
}

test "I leave with no question if a win still can't be saved" {
  var window = unsaved_win()
  Fs.free_bytes = 0
  window.press(each(ways_to_leave))
  expect window.session.has_quit()
    or (window.house_name() != "cottage 1" and window.state.sheet is none)
}

test "leaving keeps another window's later play, with my best" {
  var window = unsaved_win()
  _ = sitting(:cottage, 1, "hq")
  window.press(each(ways_to_leave))
  again = launch(:cottage, 1)
  expect again.shows("Steps      00002") and again.shows("Best       00008")
}

test "leaving doesn't bring back a house that another window forgot, or its best" {
  var window = unsaved_win()
  _ = sitting(:cottage, 1, "vxyq")
  is_kept_again = each(false, true)
  if is_kept_again { _ = sitting(:cottage, 1, "lq") }
  window.press("q")
  expect io.exists("{home}/cottage-1") == is_kept_again and not launch(:cottage, 1).shows("Best")
}

test "after q, the next start has another window's later play, or else my step" {
  var first = behind_in_villa()
  has_played = each(false, true)
  _ = sitting(:villa, 13, if has_played { "lluuufffq" } else { "q" })
  first.press("q")
  if has_played {
    expect_charted_villa(launch())
  } else {
    expect launch().shows("Steps      00002")
  }
}

test "leaving sets aside a visit that I haven't read, and the next house's words say so" {
  _ = sitting(:villa, 13, "klluuufffq")
  first_visit = io.read("{home}/villa-13")
  block()
  var window = sitting(:villa, 13, "k")
  mend()
  window.press("n1")
  expect window.shows(unread) and io.read("{home}/villa-13.damaged-1") == first_visit
  window.press("n1")
  expect not window.shows(unread) and launch().shows("Steps      00001")
}

test "a link, a folder or a pipe in a house's place doesn't stop leaving from saving my win" {
  var window = unsaved_win()
  file: Path = "{home}/cottage-1"
  io.rename(file, "/home/ada/cottage-1")
  match each(0..3) {
    0 => file_details.make_symlink("/home/ada/cottage-1", file)
    1 => io.make_folders(file)
    else => file_details.make_pipe(file, 0o600)
  }

  window.press("q")
  expect names_set_aside() == ["cottage-1.damaged-1"] and launch().shows("Best       00008")
}
