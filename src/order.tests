// The order of the book, and so which house a start returns to, whatever the clock does.
import system { FakeDisk }
import ./sittings {
  Machine, at_home, behind_in_villa, block, home, launch, mend, names_set_aside, sitting,
}

with Env = at_home(), Clock = Machine {}, Fs, Disk, FileInfo, FileControl = FakeDisk.new()

test "no arguments return to the house last opened or changed" {
  var first = sitting(:villa, 13, "k")
  _ = sitting(:cottage, 1, "l")
  _ = sitting(:manor, 141)
  expect launch().house_name() == "cottage 1"
  _ = launch(:villa, 13)
  expect launch().house_name() == "villa 13"
  _ = launch(:cottage, 1)
  Clock.wait(1s)
  first.play("l")
  expect launch().house_name() == "villa 13"
}

test "no arguments return to the latest house after the clock is set back" {
  Clock.wall += 24h
  _ = sitting(:villa, 13, "k")
  Clock.wall -= 24h
  _ = sitting(:cottage, 1, "l")
  expect launch().house_name() == "cottage 1"
}

fn book_order() -> List<Text> {
  sitting(:manor, 1, "v").state.book.houses.map(address => address.title())
}

test "a start returns to the house that I last walked in, after a fast clock is set right" {
  Clock.wall += 1h
  _ = sitting(:villa, 30, "hq")
  Clock.wall -= 1h
  var villa = sitting(:villa, 13), cottage = sitting(:cottage, 1)
  cottage.play("lhl")
  villa.play("kq")
  cottage.play("q")
  window = launch()
  expect window.house_name() == "villa 13" and window.shows("Steps      00001")
  expect book_order() == ["villa 13", "cottage 1", "villa 30"]
}

test "a change that's saved on leaving takes its place from when I made it" {
  var villa = behind_in_villa()
  Clock.wall += each(0s, 1h, -1h)
  _ = sitting(:cottage, 1, "lq")
  villa.play("q")
  expect book_order() == ["cottage 1", "villa 13"]
}

test "the order holds if the note of the latest is missing, damaged, out of date or out of use" {
  note: Path = "{home}/.latest.lock"
  _ = sitting(:villa, 13, "kq")
  early = io.read(note)
  Clock.wall += 1h
  _ = sitting(:villa, 30, "hq")
  Clock.wall -= 1h
  io.remove(note)
  match each(0..4) {
    0 => {}
    1 => io.save(note, "a note that's damaged, and is longer than any that's sound")
    2 => io.save(note, early)
    else => io.make_folders(note)
  }

  var villa = sitting(:villa, 13), cottage = sitting(:cottage, 1)
  cottage.play("lhl")
  villa.play("l")
  expect not villa.shows("Not saved") and book_order() == ["villa 13", "cottage 1", "villa 30"]
}

test "the book's order holds for a window that was open before the clock went fast" {
  var villa = sitting(:villa, 13, "k")
  Clock.wall += 1h
  _ = sitting(:villa, 30, "hq")
  Clock.wall -= 1h
  villa.play("l")
  expect book_order() == ["villa 13", "villa 30"]
}

test "a house that I've opened since keeps its place, though leaving sets its visit aside" {
  _ = sitting(:villa, 13, "kllq")
  block()
  var villa = sitting(:villa, 13, "k")
  mend()
  _ = sitting(:cottage, 1, "lq")
  _ = sitting(:villa, 13, "q")
  villa.play("q")
  expect book_order() == ["villa 13", "cottage 1"] and names_set_aside().size == 1
}
