import io
import system { FakeDisk }
import ./app { App }
import ./builder
import ./sittings { Machine, StandIn, Window, at_home, block, home, keep, launch, mend, sitting }

with Env = at_home(), Clock = Machine {}, Fs, Disk, FileInfo, FileControl = FakeDisk.new()

// Returns the houses' lines that are on the screen, with single spaces.
fn listed(window: Window) -> List<Text> {
  window.screen.lines().filter(line => line.contains(" step ")).map(line => {
    inside = line.cut_text("│ ").1 else panic("the book has a border")
    inside.replace("┃", "│").cut_text("│").0.words().list().join(" ")
  })
}

const cottage_line = "cottage 1 step 8 ■■ best 8"
const villa_line = "villa 13 step 3 □□□"

fn with_two_kept(screen_size: (Int, Int) = (80, 24)) -> Window {
  _ = sitting(:villa, 13, "kllq")
  _ = sitting(:cottage, 1, "lhlhhklkq")
  sitting(:manor, 141, "v", screen_size)
}

test "the book lists the latest first, and Enter returns to the selected house" {
  var window = with_two_kept(each((80, 24), (40, 14)))
  expect listed(window) == [cottage_line, villa_line]
  window.press("jj\r")
  expect window.state.sheet is none and window.shows("You're back in the Stair.")
  expect window.house_name() == "villa 13" and window.state.rumbling_room() is none

  window.press("v")
  expect listed(window) == [villa_line, cottage_line] and window.state.book.selected == 0
}

test "v is named in the line of keys" {
  expect sitting(:folly, 1, "", each((80, 24), (40, 14))).shows("v old")
}

test "Escape or Space closes the book, and q quits" {
  var window = with_two_kept()
  window.press("j{each("\x1b", " ")}")
  expect window.state.sheet is none and window.house_name() == "manor 141"
  window.press("vq")
  expect window.session.has_quit()
}

test "an empty book says so, and Enter closes it" {
  var window = sitting(:cottage, 1, "vjk")
  expect window.shows("The book is empty.")
  window.press("\r")
  expect window.state.sheet is none and window.state.game.trail.is_empty()
}

test "the book's selection stops at the ends, and is kept in view" {
  for number in reverse 1..=25 {
    puzzle = builder.build(:cottage, number)
    keep(puzzle, Game(puzzle.start))
  }

  (up, down) = each(("k", "j"), ("\x1b[A", "\x1b[B"))
  var window = sitting(:villa, 13, "v", each((80, 24), (40, 14))), number = 1
  for key in [up] + List.filled(26, down) + List.filled(26, up) {
    window.press(key)
    number = (number + if key == up { -1 } else { 1 }).clamp(1, 25)
    expect window.highlighted.contains("cottage {number} ") and window.shows("q quit")
  }
}

test "a long book has no gaps, wherever the selection jumps to" {
  misfit = sitting(:cottage, 1, "lhlhhklk").state.game
  for number in 1..=90 {
    puzzle = builder.build(:folly, number)
    keep(puzzle, if number % 3 == 0 { misfit } else { Game(puzzle.start) })
  }

  var window = sitting(:villa, 13, "v", (80, 40))
  for (key, selected) in [("", "folly 89 "), ("\x1b[F", "cottage 1 "), ("k", "folly 1 ")] {
    window.press(key)
    expect window.highlighted.contains(selected) and listed(window).size == 16
  }

  window.press("k".repeat(30))
  expect window.highlighted.contains("folly 46 ") and listed(window).size == 16
}

test "the book's longest line can be read on the smallest screen" {
  puzzle = builder.build(:folly, Int.min_value())
  var played = Game(puzzle.start)
  for side in puzzle.tour { played.walk(side) }
  keep(puzzle, played)
  window = sitting(:villa, 13, "v", (40, 14))
  for part in ["folly {Int.min_value()}", "step 44", "■■■■■", "best 44"] {
    expect window.shows(part)
  }
}

test "the book passes over a house that's damaged or doesn't fit" {
  _ = with_two_kept()
  io.save("{home}/villa-14", io.read("{home}/villa-13"))
  io.save("{home}/villa-013", io.read("{home}/villa-13"))
  io.save("{home}/manor-1", "damaged")
  misfit = sitting(:cottage, 1).state.game
  keep(builder.build(:folly, 1), misfit)
  expect listed(sitting(:manor, 141, "v")) == [cottage_line, villa_line]
  expect launch().house_name() == "cottage 1"
}

test "choosing the house that I'm in keeps steps that couldn't be saved, and tries again" {
  var window = sitting(:villa, 13, "k")
  Fs.free_bytes = 0
  window.play("llv\r")
  expect window.shows("You're back in the Stair.") and window.shows("Not saved")

  Fs.free_bytes = 1 << 20
  window.play("v\rv")
  expect listed(window) == [villa_line] and not window.shows("Not saved")
}

test "x asks first, and forgetting the house that I'm in starts it afresh" {
  var window = with_two_kept(each((80, 24), (40, 14)))
  window.press("jj\rvx")
  expect window.shows("Forget villa 13,") and window.shows("y yes  n no")
  window.press("n")
  expect listed(window) == [villa_line, cottage_line]
  window.press("xy")
  expect listed(window) == [cottage_line]

  window.press(" ")
  expect window.shows("You stand in the Workshop.") and window.state.game == App(:villa, 13).game
  window.press("q")
  again = launch()
  expect again.house_name() == "cottage 1" and again.shows("The attic!")
}

test "x takes the same answers as r" {
  var window = with_two_kept()
  window.press("j")
  book = copy window.screen
  window.press("x")
  asked = copy window.screen
  window.press("kjxvurlb\x1b[A")
  expect window.screen == asked
  window.press(each("n", "\x1b", "\r", " "))
  expect window.screen == book and window.state.book.selected == 1

  window.press("xq")
  expect window.session.has_quit() and listed(sitting(:manor, 141, "v")).size == 2
}

test "forgetting another house takes its best, and leaves mine alone" {
  _ = with_two_kept()
  var window = sitting(:villa, 13, "vj")
  (before, kept) = (copy window.state.game, io.read("{home}/villa-13"))
  window.press("xy")
  expect listed(window) == [villa_line] and window.highlighted.contains("villa 13")
  expect window.state.game == before and io.read("{home}/villa-13") == kept
  expect sitting(:cottage, 1, "lkjhlhhklk").shows("Best       00010")
}

test "forgetting the last house leaves an empty book, in which x does nothing" {
  expect sitting(:villa, 13, "kvxyx").shows("The book is empty.")
}

test "a house that can't be forgotten stays as it was" {
  var window = sitting(:villa, 13, "kllvx")
  Fs.failing_changes = [0]
  window.press("y")
  expect listed(window) == [villa_line] and window.shows("Not saved")
  expect window.state.game.trail.size == 3
}

test "a house isn't said to be forgotten while its folder is out of reach" {
  var window = sitting(:villa, 13, "kvx")
  block(each(StandIn.all))
  window.press("y")
  expect window.shows("Not saved") and window.shows("villa 13")
  expect window.state.game.trail.size == 1

  mend()
  window.press("xy")
  expect window.shows("The book is empty.") and not io.exists("{home}/villa-13")
}

test "damage that x comes upon is set aside" {
  var window = sitting(:villa, 13, "kvx")
  io.save("{home}/villa-13", "damaged")
  window.press("y")
  expect io.read_text("{home}/villa-13.damaged-1") == "damaged"
}

type Choices = List<u8> where it.size <= 30

test "any keys can be pressed in the book, on a screen of any size" (
  columns: u8,
  rows: u8,
  choices: Choices,
) {
  set_time_limit(120s)
  var window = with_two_kept()
  window.session.resize((Int(columns), Int(rows)))
  for choice in choices {
    window.press_any(choice)
    expect window.screen.lines().size <= rows and not window.state.has_save_failed
  }
}
