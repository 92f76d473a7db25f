// The questions, the notebooks and the help. The visitors' book is in book.tests.
import ./keyboard { arrow_for, page_down, page_up }
import ./screens { Columns, Rows, columns_of }
import ./sittings { Window, toured, unkept }

test "r asks first, and y goes ahead" {
  expect unkept(:villa, 13, "kllr").screen.contains("Wind back 3 steps?")
  expect unkept(:villa, 13, "kr").screen.contains("Wind back 1 step?")

  window = unkept(:villa, 13, "kllrrnr").then("y")
  expect window.room_name() == "Workshop" and window.state.sheet is none
  window.expect_listed(["Steps      00000", "Vault → Workshop"])
  expect window.shows("So the Vault drives the Workshop!")
  expect window.then("r").state.sheet is none
}

test "n, Escape, Enter or Space closes r's question, and changes nothing" {
  window = unkept(:villa, 13, "kllrr").then(each("n", "\x1b", "\r", " "))
  expect window.is_same_as(unkept(:villa, 13, "kll"))
  expect window.room_name() == "Stair" and window.state.sheet is none
  window.expect_listed(["Steps      00003", "Vault → Lib? Orr? Wor?"])
}

test "other keys do nothing while r's question is open" {
  var keys: List<Text> = ["\t", "\x7f", "\x1b[A", "\x1b[B", "\x1b[C", "\x1b[D", "\x1b[6~"]
  for byte in u8('!')..='~' {
    if byte is not 'y' | 'n' | 'q' { keys.push("{Char(byte)}") }
  }

  asked = unkept(:cottage, 1, "lr")
  expect asked.state.sheet is :restart
  for key in keys { expect unkept(:cottage, 1, "lr").then(key).is_same_as(asked) }
}

test "r's question fits the smallest screen" {
  screen = unkept(:villa, 13, "kllr", (40, 14)).screen
  expect screen.contains("Wind back 3 steps?") and screen.contains("y yes  n no")
  expect screen.contains("q quit")
}

test "n offers each size of house, and Esc keeps this one" {
  chosen = unkept(:cottage, 1, "ln").then("3").state
  expect chosen.errand == :new_house(:manor) and chosen.sheet is none
  expect unkept(:cottage, 1, "ln").then("\x1b").is_same_as(unkept(:cottage, 1, "l"))
}

test "other keys do nothing while the sizes are offered, and Enter keeps this house" {
  expect unkept(:villa, 13, "n").then(each("5", "0", "k")).is_same_as(unkept(:villa, 13, "n"))
  expect unkept(:villa, 13, "n50k\r").is_same_as(unkept(:villa, 13))
}

test "a notebook opens when it's first found, and again at b" {
  found = unkept(:cottage, 1).then("h")
  expect found.screen.contains("I gave the Stair")
  expect not unkept(:cottage, 1, "h").screen.contains("I gave the Stair")
  expect unkept(:cottage, 1, "hu").then("h").state.sheet is none
  expect unkept(:cottage, 1, "h").then("b").screen.contains("I gave the Stair")
  expect unkept(:cottage, 1).then("b").screen.contains("haven't found")
}

test "each different notebook opens a page, the first time that it's picked up" {
  first = unkept(:villa, 30).then("l")
  expect first.state.sheet is :notebooks(_) and first.screen.contains("│ 1. ")
  expect not first.screen.contains("│ 2. ")

  second = unkept(:villa, 30, "lu").then("h")
  expect second.state.sheet is :notebooks(_) and second.screen.contains("│ 2. ")
  second.then("\r").expect_listed(["Notebooks  ■□□"])

  again = unkept(:villa, 30, "luhu").then("l")
  expect again.state.sheet is none
  reread = again.then("b").screen
  expect reread.contains("│ 1. ") and reread.contains("│ 2. ") and not reread.contains("│ 3. ")
}

test "the help fits on the screen" {
  screen = unkept(:cottage, 1, "?").screen
  expect screen.contains("An inventor built") and screen.contains("close")
}

test "the help gives the two rules that strike suspects off" {
  expect unkept(:cottage, 1, "?").screen.contains("No room has two drivers, and shafts never loop.")
}

test "all of a house's pages fit on the screen at once" (plan: Plan, number: u16) {
  screen = Window(toured(plan, number)).then("b").screen
  for page in 1..=plan.notebooks { expect screen.contains("│ {page}. ") }
  expect screen.contains("close") and not screen.contains("…")
}

test "every page can be read on the smallest screen, by scrolling" {
  var window = Window(toured(:folly, 1), (40, 14)).then("b"), seen = ""
  for _ in 0..5 {
    seen += window.screen
    window.press(page_down)
  }

  for page in 1..=5 { expect seen.contains("│ {page}. ") }
  expect seen.contains("close")
}

// Returns what's inside the open sheet's border, as one line with single spaces.
fn sheet_text(screen: Str) -> Text {
  lines = screen.lines()

  // The corner of a room that's cut off can stand before the ledger's title too.
  top = lines.find_where(line => line.cut_text("╭ The ").1 is some(rest) and rest.contains("╮"))
    else panic("no sheet is open")
  left = lines[top].cut_text("╭ The ").0.char_count()
  right = left + 6 + (lines[top].cut_text("╭ The ").1 else "").cut_text("╮").0.char_count()
  rows = lines[top + 1..].find_where(line => line.char_list().get(left) == '╰')
    else panic("a sheet has a border")
  inside = columns_of(lines[top + 1..top + 1 + rows], left + 1, right - 1)
  inside.join(" ").replace("┃", " ").replace("│", " ").words().list().join(" ")
}

const scroll_keys = "Page Up/Page Down scroll"

test "a notebook falls open at its new page in a short window, and names the keys that scroll" {
  third = unkept(:folly, 1, "hjhk", (40, 14)).then("k").screen
  expect sheet_text(third).contains(
    "3. Oiled the Ballroom again. The long ripple passes through it, and I will not have it squeak."
  )
  expect third.contains(scroll_keys)

  keys = "hjhkklljkjlljhkjlhlkhlhjkjkjlkjhlkhhjhkkl"
  fifth = unkept(:folly, 1, keys, each((40, 14), (80, 14))).then("l").screen
  expect sheet_text(fifth).contains(
    "5. If you have come this far, mind the Study. It is the last room before the Stair. The kettle is on."
  )
}

test "a new page is in view however the notebooks were left, and b opens the first" {
  var window = unkept(:folly, 1, "hjhk", (40, 14)).then("k")
  window.press(each(page_up, "\rb"))
  expect window.screen.contains("│ 1. ")

  // These keys all come at once, as when they're typed ahead.
  window.press("lljkjlljhkjlhlkhlhjkjkjlkjhlkhhjhkkll".char_list().map(key => "\r{key}").join(""))
  expect sheet_text(window.screen).contains("The kettle is on.")
}

test "the help names the keys that scroll it in a short window" {
  expect unkept(:folly, 1, "?", (40, 14)).screen.contains(scroll_keys)
}

// Expects that the open sheet names the keys that scroll just if it can't show all of these texts
// at once, and that this key brings the last of them into view.
fn expect_reachable(edit window: Window, texts: [Text], key: Str) {
  opening = sheet_text(window.screen)
  expect opening.contains(scroll_keys) == not texts.all(text => opening.contains(text))
  expect opening.contains("enter close")
  window.press(key.repeat(8))
  expect sheet_text(window.screen).contains(texts[texts.size - 1])
}

fn expect_pages_in_view(take start: App, columns: Columns, rows: Rows) {
  var window = Window(start, (columns, rows))
  for side in copy window.state.puzzle.tour {
    window.press(arrow_for(side))
    if window.state.sheet is none { continue }
    pages = story.pages(window.state.game)
    newest_first = List.filled_by(pages.size, at => "{at + 1}. {pages[at]}").reversed()
    expect sheet_text(window.screen).contains(newest_first[0])
    expect_reachable(edit window, newest_first, page_up)
    window.press("\r")
  }

  expect window.state.game.pages_read() == window.state.puzzle.plan.notebooks
}

test "every page falls open whole on any screen from 40 by 14, and the first can be reached" (
  plan: Plan,
  number: u16,
  columns: Columns,
  rows: Rows,
  has_save_failed: Bool,
) {
  set_time_limit(120s)
  expect_pages_in_view(App { ..App(plan, number), has_save_failed }, columns, rows)
}

test "the help names the keys that scroll it just if it doesn't fit" {
  for columns in [40, 41, 52, 60, 71, 72, 73, 80] {
    for rows in 14..=40 {
      var window = Window(App { ..App(:folly, 1), sheet: :help }, (columns, rows))
      ends: List<Text> = ["An inventor built", "shown as it is now"]
      expect_reachable(edit window, ends, page_down)
    }
  }
}

test "only Page Up and Page Down scroll the help, which opens at its top again" {
  var window = Window(App { ..App(:folly, 1), sheet: :help }, (40, 14))
  top = copy window.screen
  window.press("j{arrow_for(:south)}")
  expect window.screen == top
  window.press(page_down.repeat(8))
  expect sheet_text(window.screen).contains("shown as it is now")
  window.press("\r?")
  expect window.screen == top
}
