// When "Your last visit couldn't be read." comes and goes.
import io
import system { FakeDisk }
import ./sittings { Machine, Window, at_home, block, home, mend, names_set_aside, sitting, unread }

with Env = at_home(), Clock = Machine {}, Fs, Disk, FileInfo, FileControl = FakeDisk.new()

fn expect_words(window: Window, words: Str) {
  expect window.shows(words) and window.shows(unread) == words.starts_with(unread)
}

fn in_damaged_villa() -> Window {
  _ = sitting(:villa, 13, "kllq")
  io.save("{home}/villa-13", io.read("{home}/villa-13")[..20])
  sitting(:villa, 13)
}

test "the notice of a damaged house outlasts u and the sheets, but not f" {
  var window = in_damaged_villa()
  for keys in ["", "u", "b\r", "v "] {
    window.press(keys)
    expect_words(window, "{unread} You stand in the Workshop. Gears tick under the floor.")
  }

  window.press("f")
  expect_words(window, "There's no step to take again.")
}

test "the notice of a damaged house goes at a step, a refusal, r, a tip or another house" {
  var window = in_damaged_villa()
  window.play(each("k", "j", "r", "t", "n1"))
  expect not window.shows(unread)
}

test "the notice from a save lasts until my next step, undo or tip" {
  _ = sitting(:villa, 13, "klluuufffq")
  block()
  var window = sitting(:villa, 13)
  mend()
  window.play("kb")
  expect window.shows(unread)
  window.play(each("l", "u", "t"))
  expect not window.shows(unread) and names_set_aside().size == 1
}

// Returns a window with an unsaved step in villa 13, whose kept visit it hasn't read.
fn unaware_in_villa() -> Window {
  _ = sitting(:cottage, 1, "lq")
  _ = sitting(:villa, 13, "klluuufffq")
  block()
  window = sitting(:villa, 13, "k")
  mend()
  window
}

test "the notice from leaving outlasts r and n in the next house, but not a refused step" {
  var window = unaware_in_villa()
  for keys in ["vj\r", "rn"] {
    window.press(keys)
    expect_words(window, "{unread} You're back in the Orrery.")
  }

  window.press("j")
  expect_words(window, "The south door opens on the outer wall.")
}

test "the notice from leaving goes at u, even with no step to wind back" {
  var window = unaware_in_villa()
  window.press("n1")
  expect_words(window, "{unread} You stand in the")
  window.press("u")
  expect_words(window, "You stand in the")
}

test "the notice outlasts u if leaving sets a visit aside and the next house is damaged too" {
  var window = unaware_in_villa()
  window.press("vj")
  io.save("{home}/cottage-1", "damaged")
  for key in ["\r", "u"] {
    window.press(key)
    expect_words(window, "{unread} You stand in the Pantry.")
  }
}

test "the notice goes when I forget the house that I'm in, and not another" {
  var window = unaware_in_villa()
  window.play("lvjxy ")
  expect_words(window, "{unread} The Study turns behind you.")
  window.play("vxy ")
  expect_words(window, "You stand in the Workshop.")
}

test "the notice comes before the ending, and t takes it away with no tip" {
  _ = sitting(:cottage, 1, "lq")
  block()
  var window = sitting(:cottage, 1, "lhlhhkl")
  mend()
  window.press("k")
  expect_words(window, "{unread} The attic!")
  window.press("t")
  expect_words(window, "The attic!")
  expect not window.shows("speaking tube")
}
