// A Session runs the view with no terminal.
import ./builder { Plan }
import ./game { Game }
import ./house { House }
import ./model
import ./odometer { Odometer, Setting }
import ./room { Name, Place, Room }
import ./samples
import ./story

fn render(edit session: ui.Session, edit state: App) -> Text {
  session.render((edit provider) => with ui.View = edit provider { show(edit state) }).text()
}

// Types into a house, and closes each page that falls open before the next key.
fn played(plan: Plan, number: Int, keys: Str, screen_size: (Int, Int) = (80, 24)) -> (App, Text) {
  var state = App(plan, number), session = ui.Session.new(screen_size)
  for key in keys.chars {
    if state.sheet is :notebooks(_) { session.send_keys("\r") }
    session.send_keys("{key}")
    _ = render(edit session, edit state)
  }

  screen = render(edit session, edit state)
  (state, screen)
}

// Types into the first cottage, where the player starts in the Pantry, east of a notebook.
fn after(keys: Str) -> (App, Text) {
  var state = App(:cottage, 1), session = ui.Session.new((80, 24))
  session.send_keys(keys)
  screen = render(edit session, edit state)
  (state, screen)
}

test "the arrows and hjkl both walk" {
  expect after("h\rk\rl").0.game.trail.map(step => step.side) == [:west, :north, :east]
  expect after("\x1b[D\r\x1b[A\r\x1b[B\x1b[C") == after("h\rk\rjl")
}

test "u winds back one step, and r and y all of them" {
  expect after("h\rk\ru").0.game.house == after("h").0.game.house
  expect after("h\rk\rry").0.game.house == after("").0.game.house
}

test "r asks first, and y goes ahead" {
  expect played(:villa, 13, "kllr").1.contains("Wind back 3 steps?")
  expect played(:villa, 13, "kr").1.contains("Wind back 1 step?")

  (state, screen) = played(:villa, 13, "kllrrnry")
  expect state.game.house.title(state.game.house.player) == "Workshop" and state.sheet is none
  expect_listed(screen, ["Steps      00000", "Vault → Workshop"])
  expect screen.lines().join(" ").contains("So the Vault drives the Workshop!")
  expect played(:villa, 13, "kllrrnryr").0.sheet is none
}

test "n, Escape, Enter or Space closes the question, and changes nothing" {
  (state, screen) = played(:villa, 13, "kllrr{each("n", "\x1b", "\r", " ")}")
  expect (state, screen) == played(:villa, 13, "kll")
  expect state.game.house.title(state.game.house.player) == "Stair" and state.sheet is none
  expect_listed(screen, ["Steps      00003", "Vault → Lib? Orr? Wor?"])
}

test "other keys do nothing while the question is open" {
  var keys: List<Text> = ["\t", "\x7f", "\x1b[A", "\x1b[B", "\x1b[C", "\x1b[D", "\x1b[6~"]
  for byte in u8('!')..='~' {
    if byte is not 'y' | 'n' | 'q' { keys.push("{Char(byte)}") }
  }

  asked = after("lr")
  expect asked.0.sheet is :restart
  for key in keys { expect after("lr{key}") == asked }
}

test "the question fits the smallest screen" {
  screen = played(:villa, 13, "kllr", (40, 14)).1
  expect screen.contains("Wind back 3 steps?") and screen.contains("y yes  n no")
  expect screen.contains("q quit")
}

test "a notebook opens when it's first found, and again at b" {
  expect after("h").1.contains("I gave the Stair")
  expect not after("h\r").1.contains("I gave the Stair") and after("h\ruh").0.sheet is none
  expect after("h\rb").1.contains("I gave the Stair") and after("b").1.contains("haven't found")
}

test "each different notebook opens a page, the first time that it's picked up" {
  (first, first_page) = played(:villa, 30, "l")
  expect first.sheet is :notebooks(_) and first_page.contains("│ 1. ")
  expect not first_page.contains("│ 2. ")

  (second, second_page) = played(:villa, 30, "luh")
  expect second.sheet is :notebooks(_) and second_page.contains("│ 2. ")
  expect_listed(played(:villa, 30, "luh\r").1, ["Notebooks  ■□□"])

  expect played(:villa, 30, "luhul").0.sheet is none
  reread = played(:villa, 30, "luhulb").1
  expect reread.contains("│ 1. ") and reread.contains("│ 2. ") and not reread.contains("│ 3. ")
}

test "a ripple lights up one room after another, and then stops" {
  var state = App(:cottage, 1), session = ui.Session.new((80, 24))
  state.game = Game(samples.small_house())
  session.send_keys("h\rkl")
  for name in ["Library", "Stair", ""] {
    frame = session.render((edit provider) => with ui.View = edit provider { show(edit state) })
    lit = state.game.house.rooms.filter(
      each => ui.highlighted_text(frame).contains(each.name.title)
    )
    expect lit.map(each => each.name.title).join(" ") == name
    session.advance(time_per_room)
  }

  expect session.next_timeout() is none
}

test "the ledger counts the steps and the notebooks, and lists the shafts" {
  var state = App(:folly, 1), session = ui.Session.new((80, 24))
  expect render(edit session, edit state).contains("Notebooks  □□□□□")
  for side in copy state.puzzle.tour { state.game.walk(side) }
  screen = render(edit session, edit state)
  expect screen.contains("Steps      00044") and screen.contains("Notebooks  ■■■■■")
  expect_listed(screen, [
    "Chapel → Library",
    "Forge → Workshop",
    "Orrery → Cha? Dar? Gal?",
    "Hot? Pan? Vau?",
  ])
}

// Expects that each of these is a whole line of the ledger.
fn expect_listed(screen: Str, lines: [Str]) {
  for wanted in lines {
    expect screen.lines().any(line => line.ends_with(" {wanted}"))
  }
}

test "the ledger has the best under the steps, once there is one" {
  expect not played(:cottage, 1, "lkjhlhhkl").1.contains("Best")

  first = "lkjhlhhklk"
  lines = played(:cottage, 1, first).1.lines().map(line => "{line}")
  expect lines[2].ends_with("Steps      00010") and lines[3].ends_with("Best       00010")
  expect_listed(played(:cottage, 1, "{first}u").1, ["Best       00010"])
  expect_listed(played(:cottage, 1, "{first}ry").1, ["Best       00010"])
  expect_listed(played(:cottage, 1, "{first}rylhlhhklk").1, ["Best       00008"])
  expect_listed(played(:cottage, 1, "{first}rylhlhhklkrylkjhlkjkjhhklk").1, [
    "Steps      00014", "Best       00008",
  ])
}

test "the ledger counts the steps ahead just above the notebooks, while there are any" {
  expect not played(:villa, 13, each("", "kll", "klluull")).1.contains("Ahead")

  lines = played(:villa, 13, "klluu").1.lines().map(line => "{line}")
  expect lines[2].ends_with("Steps      00001") and lines[3].ends_with("Ahead      00002")
  expect lines[4].contains("Notebooks")
}

test "a suspect that another room is known to drive is struck off" {
  screen = played(:folly, 149, "kjkh").1
  expect_listed(screen, ["Orrery → Workshop", "Vault → Library"])
  expect screen.lines().join(" ").contains("So the Orrery drives the Workshop!")
  expect not screen.replace("? help", "").contains("?")
}

test "a suspect that would close a loop is struck off" {
  expect_listed(played(:cottage, 8, "hkhlh").1, ["Ballroom → Stair", "Study → Ballroom"])
  expect_listed(played(:villa, 70, "kljkh").1, [
    "Gallery → Vault", "Hothouse → Stair", "Vault → Hothouse",
  ])
}

test "a new link strikes a suspect off an older list" {
  expect_listed(played(:manor, 141, "jkj").1, ["Pantry → Cha? For? Nur? Orr? Vau?"])
  expect_listed(played(:manor, 141, "jkjk").1, ["Kitchen → Orrery", "Pantry → Cha? For? Nur? Vau?"])
}

test "winding back into a suspect settles it" {
  expect_listed(played(:villa, 13, "klluu").1, ["Vault → Lib? Orr? Wor?"])
  (state, screen) = played(:villa, 13, "klluuu")
  expect state.game.house.title(state.game.house.player) == "Workshop"
  expect_listed(screen, ["Vault → Workshop"])
  expect screen.lines().join(" ").contains("So the Vault drives the Workshop!")
}

fn room_of(state: App) -> Str { state.game.house.title(state.game.house.player) }

test "f takes the steps ahead again, one at a time" {
  nothing = played(:villa, 13, "f").1
  expect nothing.lines().has("There's no step to take again.") and not nothing.contains("Ahead")
  expect room_of(played(:villa, 13, "klluu").0) == "Study"

  first = played(:villa, 13, "klluuf").1
  expect first.lines().has("The Study turns behind you.")
  expect_listed(first, ["Steps      00002", "Ahead      00001"])

  (state, second) = played(:villa, 13, "klluuff")
  expect second.lines().has("The Vault comes full circle. You hear a rumble far to the south-west.")
  expect room_of(state) == "Stair" and not second.contains("Ahead")
  expect_listed(second, ["Steps      00003"])
}

test "a step that's taken again is heard with what has been learned since" {
  (state, screen) = played(:villa, 13, "klluuufff")
  expect screen.lines().has("The Vault comes full circle. You hear a rumble from the Workshop.")
  workshop =
    state.game.house.rooms.find_where(each => each.name is :workshop) else panic("it has one")
  expect state.game.shown_dial(workshop) == 2
  expect (state, screen) == played(:villa, 13, "klluuukll")
}

test "its ripple is played from the start" {
  var state = played(:villa, 13, "kll").0, session = ui.Session.new((80, 24))
  first = state.rumbling_room()
  _ = render(edit session, edit state)
  session.advance(time_per_room)
  _ = render(edit session, edit state)
  expect first is not none and state.rumbling_room() is none

  session.send_keys("uf")
  _ = render(edit session, edit state)
  expect state.rumbling_room() == first
}

test "the same step by hand, a refused step, a tip and a page all leave the rest ahead" {
  expect_listed(played(:cottage, 1, "lhlhuuu").1, ["Steps      00001", "Ahead      00003"])
  for keys in ["h", "hk", "hkt", "hktb\r"] {
    expect_listed(played(:cottage, 1, "lhlhuuu{keys}").1, ["Steps      00002", "Ahead      00002"])
  }

  state = played(:cottage, 1, "lhlhuuuhktbff").0
  expect room_of(state) == "Pantry" and state.game.trail.size == 4
}

test "a different step drops all those ahead" {
  (state, screen) = played(:cottage, 1, "lhlhuuuk\r")
  expect room_of(state) == "Chapel" and state.game.trail.size == 2 and not screen.contains("Ahead")
  expect played(:cottage, 1, "lhlhuuukf").1.lines().has("There's no step to take again.")
  expect room_of(played(:cottage, 1, "lhlhuuukfuuff").0) == "Chapel"
}

test "after a restart, f goes all the way to the attic, and does nothing there" {
  expect played(:cottage, 1, "lhlhhklkuur").1.contains("Wind back 6 steps?")

  restarted = "lhlhhklkuury"
  lines = played(:cottage, 1, restarted).1.lines().map(line => "{line}")
  for row, wanted in ["Steps      00000", "Best       00008", "Ahead      00008", "Notebooks  □□"] {
    expect lines[2 + row].ends_with(wanted)
  }

  for presses in 1..=8 {
    expect played(:cottage, 1, restarted + "f".repeat(presses)).0.sheet is none
  }

  (state, screen) = played(:cottage, 1, "{restarted}ffffffff")
  expect state.game.trail.size == 8 and screen.contains("The attic!")
  expect played(:cottage, 1, "{restarted}fffffffff") == (state, screen)
}

test "with nothing ahead, f still warns a player who is shut in" {
  expect played(:villa, 30, "hf").1
    .lines()
    .has("There's no step to take again. You're shut in. Press u to wind back.")
}

test "t gives a tip, and takes no step" {
  (state, screen) = after("t")
  expect screen.contains("speaking tube: \"Go ") and state.game.trail.is_empty()
}

test "nobody walks while a sheet is open" { expect after("?hl").0.game.trail.is_empty() }

test "the help fits on the screen" {
  screen = after("?").1
  expect screen.contains("An inventor built") and screen.contains("close")
}

test "the help gives the two rules that strike suspects off" {
  expect after("?").1.contains("No room has two drivers, and shafts never loop.")
}

test "all of a house's pages fit on the screen at once" (plan: Plan, number: u16) {
  var state = App(plan, number), session = ui.Session.new((80, 24))
  for side in copy state.puzzle.tour { state.game.walk(side) }
  session.send_keys("b")
  screen = render(edit session, edit state)
  for page in 1..=plan.notebooks { expect screen.contains("│ {page}. ") }
  expect screen.contains("close") and not screen.contains("…")
}

test "every page can be read on the smallest screen, by scrolling" {
  var state = App(:folly, 1), session = ui.Session.new((40, 14)), seen = ""
  for side in copy state.puzzle.tour { state.game.walk(side) }
  session.send_keys("b")
  for _ in 0..5 {
    seen += render(edit session, edit state)
    session.send_event(:key(:page_down, :plain))
  }

  for page in 1..=5 { expect seen.contains("│ {page}. ") }
  expect seen.contains("close")
}

// Returns what's inside the open sheet's border, as one line with single spaces.
fn sheet_text(screen: Str) -> Text {
  lines = screen.lines()

  // The corner of a room that's cut off can stand before the ledger's title too.
  top = lines.find_where(line => line.cut_text("╭ The ").1 is some(rest) and rest.contains("╮"))
    else panic("no sheet is open")
  left = lines[top].cut_text("╭ The ").0.char_count()
  right = left + 6 + (lines[top].cut_text("╭ The ").1 else "").cut_text("╮").0.char_count()
  rows = lines[top + 1..].find_where(line => line.char_list().get(left) == '╰')
    else panic("a sheet has a border")
  inside = columns_of(lines[top + 1..top + 1 + rows], left + 1, right - 1)
  inside.join(" ").replace("┃", " ").replace("│", " ").words().list().join(" ")
}

const scroll_keys = "Page Up/Page Down scroll"

test "a notebook falls open at its new page in a short window, and names the keys that scroll" {
  third = played(:folly, 1, "hjhkk", (40, 14)).1
  expect sheet_text(third).contains(
    "3. Oiled the Ballroom again. The long ripple passes through it, and I will not have it squeak."
  )
  expect third.contains(scroll_keys)

  keys = "hjhkklljkjlljhkjlhlkhlhjkjkjlkjhlkhhjhkkll"
  expect sheet_text(played(:folly, 1, keys, each((40, 14), (80, 14))).1).contains(
    "5. If you have come this far, mind the Study. It is the last room before the Stair. The kettle is on."
  )
}

test "it does so however the notebooks were left, and b still opens them at the first page" {
  var state = played(:folly, 1, "hjhkk", (40, 14)).0, session = ui.Session.new((40, 14))
  _ = render(edit session, edit state)
  session.send_keys(each("\x1b[5~", "\rb"))
  expect render(edit session, edit state).contains("│ 1. ")

  // These keys all come at once, as when they're typed ahead.
  for key in "lljkjlljhkjlhlkhlhjkjkjlkjhlkhhjhkkll".chars { session.send_keys("\r{key}") }

  expect sheet_text(render(edit session, edit state)).contains("The kettle is on.")
}

test "the help names the keys that scroll it in a short window" {
  expect played(:folly, 1, "?", (40, 14)).1.contains(scroll_keys)
}

// Expects that the open sheet names the keys that scroll just if it can't show all of these texts
// at once, and that this key brings the last of them into view.
fn expect_reachable(edit session: ui.Session, edit state: App, texts: [Text], key: Key) {
  opening = sheet_text(render(edit session, edit state))
  expect opening.contains(scroll_keys) == not texts.all(text => opening.contains(text))
  expect opening.contains("enter close")
  for _ in 0..8 { session.send_event(:key(key, :plain)) }
  expect sheet_text(render(edit session, edit state)).contains(texts[texts.size - 1])
}

fn expect_pages_in_view(take start: App, columns: Columns, rows: Rows) {
  var state = take start, session = ui.Session.new((columns, rows))
  for side in copy state.puzzle.tour {
    session.send_event(:key(keys_for(side)[0], :plain))
    screen = render(edit session, edit state)
    if state.sheet is none { continue }
    pages = story.pages(state.game)
    newest_first = List.filled_by(pages.size, at => "{at + 1}. {pages[at]}").reversed()
    expect sheet_text(screen).contains(newest_first[0])
    expect_reachable(edit session, edit state, newest_first, :page_up)
    session.send_keys("\r")
  }

  expect state.game.pages_read() == state.puzzle.plan.notebooks
}

test "every page falls open whole on any screen from 40 by 14, and the first can be reached" (
  plan: Plan,
  number: u16,
  columns: Columns,
  rows: Rows,
  has_save_failed: Bool,
) {
  set_time_limit(120s)
  expect_pages_in_view(App { ..App(plan, number), has_save_failed }, columns, rows)
}

test "the help names the keys that scroll it just if it doesn't fit" {
  for columns in [40, 41, 52, 60, 71, 72, 73, 80] {
    for rows in 14..=40 {
      var state = App { ..App(:folly, 1), sheet: :help }, session = ui.Session.new((columns, rows))
      ends: List<Text> = ["An inventor built", "shown as it is now"]
      expect_reachable(edit session, edit state, ends, :page_down)
    }
  }
}

test "only Page Up and Page Down scroll the help, which opens at its top again" {
  var state = App { ..App(:folly, 1), sheet: :help }, session = ui.Session.new((40, 14))
  top = render(edit session, edit state)
  session.send_keys("j\x1b[B")
  expect render(edit session, edit state) == top
  session.send_keys("\x1b[6~".repeat(8))
  expect sheet_text(render(edit session, edit state)).contains("shown as it is now")
  session.send_keys("\r?")
  expect render(edit session, edit state) == top
}

test "other keys do nothing while the sizes are offered, and Enter keeps this house" {
  expect played(:villa, 13, "n{each("5", "0", "k")}") == played(:villa, 13, "n")
  expect played(:villa, 13, "n50k\r") == played(:villa, 13, "")
}

test "n offers each size of house, and Esc keeps this one" {
  expect after("ln3").0.errand == :new_house(:manor) and after("ln3").0.sheet is none
  expect after("ln\x1b") == after("l")
}

// Expects that 80 by 24 has every line of the map, all of the words and the keys, with nothing cut
// short.
fn expect_fit(take state: App) {
  var session = ui.Session.new((80, 24)), map = tui.Frame.new(floor_plan.size(state.game.house))
  var shown = take state
  screen = render(edit session, edit shown)
  floor_plan.draw(edit map, shown.game)
  lines = screen.lines()
  for row, line in map.text().lines() { expect lines[row].starts_with(line) }
  said = lines[map.rows..23].join("").replace(" ", "")
  expect [story.Telling.full, :brief].any(
    telling => said == story.narration(shown.game, telling).replace(" ", "")
  )
  expect not screen.contains("…") and lines[23].contains("q quit")
}

test "each house can be won from the keyboard, and fits 80 by 24 on the way" {
  var state = App(each(Plan.all), each(1..=2)), session = ui.Session.new((80, 24))
  for side in copy state.puzzle.tour {
    session.send_event(:key(keys_for(side)[0], :plain))
    session.send_keys("\r")
    screen = render(edit session, edit state)
    expect state.game.house.rooms.all(each => screen.contains(each.name.title))
    expect_fit(state)
  }

  expect render(edit session, edit state).contains("The attic!")
}

test "a long wander fits 80 by 24" (plan: Plan, number: Int) {
  set_time_limit(120s)
  var state = App(plan, number)
  for move in model.wander(state.puzzle, number) {
    model.play(edit state.game, move)
    if state.game.news is not :refused(_, :no_door) { expect_fit(state) }
  }
}

test "the longest number fits beside the widest map" { expect_fit(App(:folly, Int.min_value())) }

test "a step with four lines of words is told briefly, and leaves the map whole" {
  var state = App(:manor, 32), session = ui.Session.new((80, 24))
  for key in "jkhkjljkhjlkjhkhkjjlllkkjhhhjlkkl".chars { session.send_keys("{key}\r") }
  expect render(edit session, edit state).contains("Rumbles: ")
  expect_fit(state)
}

// The rooms have the longest names, and the longest ripple goes off all around a player who is then
// shut in. It starts with one of two rooms that sound alike, so that no link is traced, or with a
// room that sounds like no other, so that they all are.
test "the wordiest steps fit 80 by 24, and can be read at 40 by 14" {
  (decoy, links) = each(((4, 3), 0), ((0, 3), 5))
  places = [(1, 1), (4, 2), (1, 0), (3, 0), (1, 2), (3, 2), (2, 1), decoy]
  expect Plan.all.all(plan => plan.ripple <= 5)
  names = Name.all.sorted_by(name => -name.title.size)
  var rooms = List.filled_by(places.size, i => Room {
    name: names[i],
    place: Place { column: places[i].0, row: places[i].1 },
  })

  rooms[0].cut_door(:east, 3)
  rooms[6].cut_door(:west, 3)
  settings = List.filled_by(places.size, i => Setting { dial: 3, has_shaft: i < 5 })
  var state = App(:folly, 1)
  state.game = Game(House(rooms, Odometer(settings), 0))
  state.game.walk(:east)
  expect state.game.news is :walked(step, new_links)
    and step.last_turned == 5
    and new_links.size == links
  expect state.game.house.is_stuck()
  expect_fit(state)
  expect_playable(state, (40, 14))
  expect_playable(App { ..state, has_save_failed: true }, (40, 14))
  expect_playable(App { ..state, notice: :from_saving }, each((40, 14), (80, 24)))
}

test "the ending can be read along with the loss of a visit" (plan: Plan, number: u16) {
  var state = App { ..App(plan, number), notice: :from_saving }
  for side in copy state.puzzle.tour { state.game.walk(side) }
  expect_playable(state, each((40, 14), (80, 24)))
}

test "on a small screen, the map scrolls to keep the player in view" {
  var state = App(:folly, 1), session = ui.Session.new(each((40, 24), (80, 12), (40, 12)))
  for side in copy state.puzzle.tour {
    state.game.walk(side)
    screen = render(edit session, edit state)
    expect screen.contains("@") and screen.contains(state.game.house.title(state.game.house.player))
  }
}

test "a screen that's two rows short still tells the whole ripple" {
  var state = App(:manor, 32), session = ui.Session.new((80, 22))
  for key in "jkhkjljkhjlkjhkhkjjlllkkjhhhjlkkl".chars { session.send_keys("{key}\r") }
  expect render(edit session, edit state).contains("under your feet. You've traced 3 shafts!")
}

// Expects that the screen has all of the words, every row of the player's room and the keys.
fn expect_playable(take state: App, screen_size: (Int, Int)) {
  var session = ui.Session.new(screen_size), shown = take state
  screen = render(edit session, edit shown)
  unbroken = screen.replace(" ", "").replace("\n", "")
  expect [story.Telling.full, :brief].any(
    telling => unbroken.contains(shown.words(telling).replace(" ", ""))
  )
  expect unbroken.ends_with("qquit")

  lines = screen.lines()
  middle = lines.find_where(line => line.contains("@")) else panic("the player is off the screen")
  expect middle >= 2 and lines[middle - 2].contains("╭") and lines[middle + 2].contains("╰")
}

test "each key is on the same row as its word, at any width" {
  var state = App { ..App(:folly, 1), has_save_failed: each(false, true) }
  for columns in 40..=100 {
    var session = ui.Session.new((columns, 14))
    screen = render(edit session, edit state)
    keys = screen.cut_text("←↑↓→ walk").1 else panic("the keys are off the screen")
    for named in [
      "u undo", "f redo", "r reset", "t tip", "b books", "v old", "n new", "? help", "q quit",
    ] {
      expect keys.contains("  {named}")
    }

    expect keys.lines().size <= if columns >= 80 and not state.has_save_failed { 1 } else { 3 }
  }
}

test "the ledger can be read beside a folly in a narrow window" {
  screen_size = (each(60, 52), 16)
  (state, screen) = played(:folly, 149, "kjkh", screen_size)
  expect_listed(screen, ["Steps      00004", "Orrery → Workshop", "Vault → Library"])
  for row in ["╭──┤ × ├──╮", "┴ Kitchen ┴", "×    @    →", "┬ ●●○     ┬"] {
    expect screen.contains(row)
  }

  expect_playable(state, screen_size)
}

test "at 51 columns there's no ledger" {
  screen = played(:folly, 149, "kjkh", (51, 16)).1
  expect not screen.contains("Steps") and not screen.contains("Orrery → Workshop")
}

type Columns = Int where 40 <= it <= 100
type Rows = Int where 14 <= it <= 30

test "a wander can be followed on any screen from 40 by 14" (
  plan: Plan,
  seed: u16,
  columns: Columns,
  rows: Rows,
) {
  set_time_limit(120s)
  var state = App(plan, seed)
  for move in model.wander(state.puzzle, seed) {
    model.play(edit state.game, move)
    if state.game.news is not :refused(_, _) { expect_playable(state, (columns, rows)) }
  }
}

// Returns the part of each line that's in these columns.
fn columns_of(lines: [Str], from: Size, to: Size) -> List<Text> {
  lines.map(line => {
    var part = ""
    for column, each in line.char_list() {
      if from <= column < to { part.push_char(each) }
    }

    "{part.trim_end()}"
  })
}

// Expects a ledger of at least 18 columns from a width of 52, none below that, and the map in the
// rest. The ledger has no word broken, and only a short window may cut it off.
fn expect_width_shared(take state: App, columns: Columns, rows: Rows) {
  var session = ui.Session.new((columns, rows)), shown = take state
  screen = render(edit session, edit shown)
  (map_columns, map_rows) = floor_plan.size(shown.game.house)
  said = tui.wrap([tui.Run { text: fitted_words(shown, columns) }], columns)
  first_words = said[0].map(run => run.text).join("")
  height = screen.lines().find_where(line => line.starts_with(first_words.trim_end()))
    else panic("the words are off the screen")
  lines = screen.lines()[..height]

  width = min(map_columns, if columns >= 52 { columns - 19 } else { columns })
  var map = tui.Frame.new((width, height))
  floor_plan.draw(edit map, shown.game, shown.rumbling_room())
  expect columns_of(lines, 0, width).join("\n").trim_end() == map.text().trim_end()

  beside = columns_of(lines, width, columns).join(" ").words().list().join(" ")
  if columns < 52 {
    expect beside.is_empty()
    return
  }

  expect beside.starts_with(
    "The Odometer House {shown.puzzle.plan.name} no. {shown.puzzle.number} Steps {shown.game.trail.size.zero_pad(5)}"
  )

  if height < map_rows { return }
  for source, lead in shown.game.chart.leads {
    :suspects(rooms) = lead else continue
    target = if rooms is [only] { shown.game.house.title(only) } else { "" }
    expect beside.contains("{shown.game.house.title(source)} → {target}")
  }
}

test "the map and the ledger share any width in a wander" (
  plan: Plan,
  seed: u16,
  columns: Columns,
  rows: Rows,
) {
  set_time_limit(120s)
  var state = App(plan, seed)
  for move in model.wander(state.puzzle, seed) {
    model.play(edit state.game, move)
    if state.game.news is not :refused(_, _) { expect_width_shared(state, columns, rows) }
  }
}

test "they share every width at the end of a tour" {
  var state = App(each(Plan.all), 1)
  for side in copy state.puzzle.tour { state.game.walk(side) }
  for columns in 40..=100 {
    for rows in [16, 30] { expect_width_shared(state, columns, rows) }
  }
}

// A folly has eight shafts and a map of 20 rows, and so has this house. The player walks east along
// the rooms that drive them, and every rumble comes from far to the south-east.
test "a tall window has the whole ledger, even if that's longer than the map" {
  names = Name.all.sorted_by(name => -name.title.size)
  rooms = List.filled_by(17, i => Room {
    name: if i % 2 == 0 { names[i / 2] } else { :vault },
    place: if i % 2 == 0 {
      Place { column: i / 2, row: 1 }
    } else {
      Place { column: 10 + i, row: 3 }
    },
    doors: [true; 4],
  })

  settings = List.filled_by(17, i => Setting { dial: 3, has_shaft: i % 2 == 0 and i < 16 })
  var state = App(:folly, each(1, Int.min_value())), session = ui.Session.new((52, 30))
  state.game = Game(House(rooms, Odometer(settings), 0))
  for _ in 0..8 { state.game.walk(:east) }
  screen = render(edit session, edit state)
  expect screen.count("suspects") == 8 and not screen.contains("…")

  state.game.wind_back()
  longer = render(edit session, edit state)
  expect longer.contains("Ahead") and longer.count("suspects") == 8 and not longer.contains("…")
}

// Returns the same house, with the rooms of the long ripple and the stair listed last.
fn relisted(puzzle: builder.Puzzle) -> House {
  (start, cut) = (puzzle.start, puzzle.plan.stair() + 1)
  settings = start.odometer.wheels.map(wheel => wheel.setting)
  House(
    start.rooms[cut..] + start.rooms[..cut],
    Odometer(settings[cut..] + settings[..cut]),
    (start.player - cut).floor_mod(start.rooms.size),
  )
}

// Returns the map and the ledger, from a screen that's tall enough for any ending.
fn above_ending(take state: App) -> Text {
  var session = ui.Session.new((80, 30)), shown = take state
  "{render(edit session, edit shown).cut_text("The attic!").0}"
}

// Only the pages and the ending may tell which rooms come first.
fn expect_order_hidden(plan: Plan, seed: Int) {
  var state = App(plan, seed), session = ui.Session.new((80, 24))
  var other = App { ..state, game: Game(relisted(state.puzzle)) }
  for move in model.wander(state.puzzle, seed) {
    model.play(edit state.game, move)
    model.play(edit other.game, move)
    has_clues = match state.game.news {
      :walked(step, new_links) => step.last_turned > step.from or not new_links.is_empty()
      :arrived(new_links) | :wound_back(new_links) => not new_links.is_empty()
      :refused(_, _) | :nothing_ahead | :advised(_) | :returned => false
    }

    if state.game.house.is_won() {
      expect above_ending(state) == above_ending(other)
    } else if has_clues {
      expect render(edit session, edit state) == render(edit session, edit other)
    }
  }
}

test "the screen doesn't follow the hidden order of the rooms" (plan: Plan, seed: u16) {
  set_time_limit(120s)
  expect_order_hidden(plan, seed)
}

test "nor do two links that one step establishes" { expect_order_hidden(:manor, 7) }

test "nor does a link that the step into the attic establishes" {
  expect_order_hidden(:manor, 48944)
}

// Returns the same house, with one room starting some quarters further round.
fn with_room_turned(start: House, index: Size, quarters: Int) -> House {
  var settings = start.odometer.wheels.map(wheel => wheel.setting)
  settings[index].dial = (settings[index].dial + quarters) % 4
  House(start.rooms, Odometer(settings), start.player)
}

// Returns the rooms that the latest step turned.
fn turned_rooms(game: Game) -> (Size, Size)? {
  if game.news is :walked(step, _) { some((step.from, step.last_turned)) } else { none }
}

// Plays two houses that differ in one room's dial. Until that room is seen or sets off a different
// ripple, the player has no way to tell them apart, so the screen mustn't either.
fn expect_dial_hidden(puzzle: builder.Puzzle, index: Size, quarters: Int) {
  var state = App { puzzle, game: Game(puzzle.start) }, session = ui.Session.new((80, 24))
  var other = App { puzzle, game: Game(with_room_turned(puzzle.start, index, quarters)) }
  for move in model.wander(puzzle, puzzle.number) {
    model.play(edit state.game, move)
    model.play(edit other.game, move)
    is_seen = [state.game, other.game].any(game => game.chart.last_seen[index] is not none)
    if is_seen or turned_rooms(state.game) != turned_rooms(other.game) { return }
    if turned_rooms(state.game) is some((first, last)) and first < last {
      expect render(edit session, edit state) == render(edit session, edit other)
    }
  }
}

test "the screen doesn't depend on the dial of a room that hasn't been seen" (
  plan: Plan,
  seed: u16,
) {
  set_time_limit(120s)
  puzzle = builder.build(plan, seed)
  for index in 0..puzzle.start.rooms.size {
    for quarters in 1..=3 { expect_dial_hidden(puzzle, index, quarters) }
  }
}

type Choices = List<u8> where it.size <= 30

test "any keys can be pressed on a screen of any size" (columns: u8, rows: u8, choices: Choices) {
  var state = App(:villa, 1), session = ui.Session.new((Int(columns), Int(rows)))
  _ = render(edit session, edit state)
  for choice in choices {
    events = session.active_events()
    session.send_event(events[choice % events.size])
    expect render(edit session, edit state).lines().size <= rows
  }
}
