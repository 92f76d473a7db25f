// A Session runs the view with no terminal.
import ./builder { Plan }
import ./game { Game }
import ./house { House }
import ./keyboard { arrow_for, page_down, page_up }
import ./model
import ./odometer { Odometer, Setting }
import ./room { Name, Place, Room }
import ./samples
import ./sittings { Window, toured, unkept }
import ./story

test "the arrows and hjkl both walk" {
  expect unkept(:cottage, 1).then("h\rk\rl").state.game.trail.map(step => step.side)
    == [:west, :north, :east]
  expect unkept(:cottage, 1)
    .then("\x1b[D\r\x1b[A\r\x1b[B\x1b[C")
    .is_same_as(unkept(:cottage, 1).then("h\rk\rjl"))
}

test "u winds back one step, and r and y all of them" {
  expect unkept(:cottage, 1, "hku").state.game.house == unkept(:cottage, 1, "h").state.game.house
  expect unkept(:cottage, 1, "hkry").state.game.house == unkept(:cottage, 1).state.game.house
}

test "r asks first, and y goes ahead" {
  expect unkept(:villa, 13, "kllr").screen.contains("Wind back 3 steps?")
  expect unkept(:villa, 13, "kr").screen.contains("Wind back 1 step?")

  window = unkept(:villa, 13, "kllrrnr").then("y")
  expect window.room_name() == "Workshop" and window.state.sheet is none
  window.expect_listed(["Steps      00000", "Vault → Workshop"])
  expect window.shows("So the Vault drives the Workshop!")
  expect window.then("r").state.sheet is none
}

test "n, Escape, Enter or Space closes the question, and changes nothing" {
  window = unkept(:villa, 13, "kllrr").then(each("n", "\x1b", "\r", " "))
  expect window.is_same_as(unkept(:villa, 13, "kll"))
  expect window.room_name() == "Stair" and window.state.sheet is none
  window.expect_listed(["Steps      00003", "Vault → Lib? Orr? Wor?"])
}

test "other keys do nothing while the question is open" {
  var keys: List<Text> = ["\t", "\x7f", "\x1b[A", "\x1b[B", "\x1b[C", "\x1b[D", "\x1b[6~"]
  for byte in u8('!')..='~' {
    if byte is not 'y' | 'n' | 'q' { keys.push("{Char(byte)}") }
  }

  asked = unkept(:cottage, 1, "lr")
  expect asked.state.sheet is :restart
  for key in keys { expect unkept(:cottage, 1, "lr").then(key).is_same_as(asked) }
}

test "the question fits the smallest screen" {
  screen = unkept(:villa, 13, "kllr", (40, 14)).screen
  expect screen.contains("Wind back 3 steps?") and screen.contains("y yes  n no")
  expect screen.contains("q quit")
}

test "a notebook opens when it's first found, and again at b" {
  found = unkept(:cottage, 1).then("h")
  expect found.screen.contains("I gave the Stair")
  expect not unkept(:cottage, 1, "h").screen.contains("I gave the Stair")
  expect unkept(:cottage, 1, "hu").then("h").state.sheet is none
  expect unkept(:cottage, 1, "h").then("b").screen.contains("I gave the Stair")
  expect unkept(:cottage, 1).then("b").screen.contains("haven't found")
}

test "each different notebook opens a page, the first time that it's picked up" {
  first = unkept(:villa, 30).then("l")
  expect first.state.sheet is :notebooks(_) and first.screen.contains("│ 1. ")
  expect not first.screen.contains("│ 2. ")

  second = unkept(:villa, 30, "lu").then("h")
  expect second.state.sheet is :notebooks(_) and second.screen.contains("│ 2. ")
  second.then("\r").expect_listed(["Notebooks  ■□□"])

  again = unkept(:villa, 30, "luhu").then("l")
  expect again.state.sheet is none
  reread = again.then("b").screen
  expect reread.contains("│ 1. ") and reread.contains("│ 2. ") and not reread.contains("│ 3. ")
}

test "a ripple lights up one room after another, and then stops" {
  var window = Window(App { ..App(:cottage, 1), game: Game(samples.small_house()) })
  window.press("h\rkl")
  for name in ["Library", "Stair", ""] {
    lit = window.state.game.house.rooms.filter(each => window.highlighted.contains(each.name.title))
    expect lit.map(each => each.name.title).join(" ") == name
    window.wait(time_per_room)
  }

  expect window.session.next_timeout() is none
}

test "the ledger counts the steps and the notebooks, and lists the shafts" {
  expect unkept(:folly, 1).screen.contains("Notebooks  □□□□□")
  window = Window(toured(:folly, 1))
  expect window.screen.contains("Steps      00044") and window.screen.contains("Notebooks  ■■■■■")
  window.expect_listed([
    "Chapel → Library",
    "Forge → Workshop",
    "Orrery → Cha? Dar? Gal?",
    "Hot? Pan? Vau?",
  ])
}

test "the ledger has the best under the steps, once there is one" {
  expect not unkept(:cottage, 1, "lkjhlhhkl").screen.contains("Best")

  first = "lkjhlhhklk"
  lines = unkept(:cottage, 1, first).screen.lines().map(line => "{line}")
  expect lines[2].ends_with("Steps      00010") and lines[3].ends_with("Best       00010")
  unkept(:cottage, 1, "{first}u").expect_listed(["Best       00010"])
  unkept(:cottage, 1, "{first}ry").expect_listed(["Best       00010"])
  unkept(:cottage, 1, "{first}rylhlhhklk").expect_listed(["Best       00008"])
  unkept(:cottage, 1, "{first}rylhlhhklkrylkjhlkjkjhhklk")
    .expect_listed(["Steps      00014", "Best       00008"])
}

test "the ledger counts the steps ahead just above the notebooks, while there are any" {
  expect not unkept(:villa, 13, each("", "kll", "klluull")).screen.contains("Ahead")

  lines = unkept(:villa, 13, "klluu").screen.lines().map(line => "{line}")
  expect lines[2].ends_with("Steps      00001") and lines[3].ends_with("Ahead      00002")
  expect lines[4].contains("Notebooks")
}

test "a suspect that another room is known to drive is struck off" {
  window = unkept(:folly, 149, "kjkh")
  window.expect_listed(["Orrery → Workshop", "Vault → Library"])
  expect window.shows("So the Orrery drives the Workshop!")
  expect not window.screen.replace("? help", "").contains("?")
}

test "a suspect that would close a loop is struck off" {
  unkept(:cottage, 8, "hkhlh").expect_listed(["Ballroom → Stair", "Study → Ballroom"])
  unkept(:villa, 70, "kljkh")
    .expect_listed(["Gallery → Vault", "Hothouse → Stair", "Vault → Hothouse"])
}

test "a new link strikes a suspect off an older list" {
  unkept(:manor, 141, "jkj").expect_listed(["Pantry → Cha? For? Nur? Orr? Vau?"])
  unkept(:manor, 141, "jkjk").expect_listed(["Kitchen → Orrery", "Pantry → Cha? For? Nur? Vau?"])
}

test "winding back into a suspect settles it" {
  unkept(:villa, 13, "klluu").expect_listed(["Vault → Lib? Orr? Wor?"])
  window = unkept(:villa, 13, "klluuu")
  expect window.room_name() == "Workshop"
  window.expect_listed(["Vault → Workshop"])
  expect window.shows("So the Vault drives the Workshop!")
}

test "f takes the steps ahead again, one at a time" {
  nothing = unkept(:villa, 13, "f").screen
  expect nothing.lines().has("There's no step to take again.") and not nothing.contains("Ahead")

  var window = unkept(:villa, 13, "klluu")
  expect window.room_name() == "Study"
  window.press("f")
  expect window.screen.lines().has("The Study turns behind you.")
  window.expect_listed(["Steps      00002", "Ahead      00001"])

  window.press("f")
  expect window.screen.lines()
    .has("The Vault comes full circle. You hear a rumble far to the south-west.")
  expect window.room_name() == "Stair" and not window.screen.contains("Ahead")
  window.expect_listed(["Steps      00003"])
}

test "a step that's taken again is heard with what has been learned since" {
  window = unkept(:villa, 13, "klluuuff").then("f")
  expect window.screen.lines()
    .has("The Vault comes full circle. You hear a rumble from the Workshop.")
  game = window.state.game
  workshop = game.house.rooms.find_where(each => each.name is :workshop) else panic("it has one")
  expect game.shown_dial(workshop) == 2
  expect window.is_same_as(unkept(:villa, 13, "klluuukll"))
}

test "its ripple is played from the start" {
  var window = unkept(:villa, 13, "kll")
  first = window.state.rumbling_room()
  window.wait(time_per_room)
  expect first is not none and window.state.rumbling_room() is none

  window.press("uf")
  expect window.state.rumbling_room() == first
}

test "the same step by hand, a refused step, a tip and a page all leave the rest ahead" {
  unkept(:cottage, 1, "lhlhuuu").expect_listed(["Steps      00001", "Ahead      00003"])
  for keys in ["h", "hk", "hkt", "hktb"] {
    unkept(:cottage, 1, "lhlhuuu{keys}").expect_listed(["Steps      00002", "Ahead      00002"])
  }

  window = unkept(:cottage, 1, "lhlhuuuhktbff")
  expect window.room_name() == "Pantry" and window.state.game.trail.size == 4
}

test "a different step drops all those ahead" {
  window = unkept(:cottage, 1, "lhlhuuuk")
  expect window.room_name() == "Chapel" and window.state.game.trail.size == 2
  expect not window.screen.contains("Ahead")
  expect window.then("f").screen.lines().has("There's no step to take again.")
  expect unkept(:cottage, 1, "lhlhuuukfuuff").room_name() == "Chapel"
}

test "after a restart, f goes all the way to the attic, and does nothing there" {
  var window = unkept(:cottage, 1, "lhlhhklkuur")
  expect window.screen.contains("Wind back 6 steps?")

  window.press("y")
  for row, wanted in ["Steps      00000", "Best       00008", "Ahead      00008", "Notebooks  □□"] {
    expect window.screen.lines()[2 + row].ends_with(wanted)
  }

  for _ in 0..8 {
    window.press("f")
    expect window.state.sheet is none
  }

  expect window.state.game.trail.size == 8 and window.screen.contains("The attic!")
  expect unkept(:cottage, 1, "lhlhhklkuuryffffffff").then("f").is_same_as(window)
}

test "with nothing ahead, f still warns a player who is shut in" {
  expect unkept(:villa, 30, "hf").screen
    .lines()
    .has("There's no step to take again. You're shut in. Press u to wind back.")
}

test "t gives a tip, and takes no step" {
  window = unkept(:cottage, 1, "t")
  expect window.screen.contains("speaking tube: \"Go ") and window.state.game.trail.is_empty()
}

test "nobody walks while a sheet is open" {
  expect unkept(:cottage, 1, "?hl").state.game.trail.is_empty()
}

test "the help fits on the screen" {
  screen = unkept(:cottage, 1, "?").screen
  expect screen.contains("An inventor built") and screen.contains("close")
}

test "the help gives the two rules that strike suspects off" {
  expect unkept(:cottage, 1, "?").screen.contains("No room has two drivers, and shafts never loop.")
}

test "all of a house's pages fit on the screen at once" (plan: Plan, number: u16) {
  screen = Window(toured(plan, number)).then("b").screen
  for page in 1..=plan.notebooks { expect screen.contains("│ {page}. ") }
  expect screen.contains("close") and not screen.contains("…")
}

test "every page can be read on the smallest screen, by scrolling" {
  var window = Window(toured(:folly, 1), (40, 14)).then("b"), seen = ""
  for _ in 0..5 {
    seen += window.screen
    window.press(page_down)
  }

  for page in 1..=5 { expect seen.contains("│ {page}. ") }
  expect seen.contains("close")
}

// Returns what's inside the open sheet's border, as one line with single spaces.
fn sheet_text(screen: Str) -> Text {
  lines = screen.lines()

  // The corner of a room that's cut off can stand before the ledger's title too.
  top = lines.find_where(line => line.cut_text("╭ The ").1 is some(rest) and rest.contains("╮"))
    else panic("no sheet is open")
  left = lines[top].cut_text("╭ The ").0.char_count()
  right = left + 6 + (lines[top].cut_text("╭ The ").1 else "").cut_text("╮").0.char_count()
  rows = lines[top + 1..].find_where(line => line.char_list().get(left) == '╰')
    else panic("a sheet has a border")
  inside = columns_of(lines[top + 1..top + 1 + rows], left + 1, right - 1)
  inside.join(" ").replace("┃", " ").replace("│", " ").words().list().join(" ")
}

const scroll_keys = "Page Up/Page Down scroll"

test "a notebook falls open at its new page in a short window, and names the keys that scroll" {
  third = unkept(:folly, 1, "hjhk", (40, 14)).then("k").screen
  expect sheet_text(third).contains(
    "3. Oiled the Ballroom again. The long ripple passes through it, and I will not have it squeak."
  )
  expect third.contains(scroll_keys)

  keys = "hjhkklljkjlljhkjlhlkhlhjkjkjlkjhlkhhjhkkl"
  fifth = unkept(:folly, 1, keys, each((40, 14), (80, 14))).then("l").screen
  expect sheet_text(fifth).contains(
    "5. If you have come this far, mind the Study. It is the last room before the Stair. The kettle is on."
  )
}

test "it does so however the notebooks were left, and b still opens them at the first page" {
  var window = unkept(:folly, 1, "hjhk", (40, 14)).then("k")
  window.press(each(page_up, "\rb"))
  expect window.screen.contains("│ 1. ")

  // These keys all come at once, as when they're typed ahead.
  window.press("lljkjlljhkjlhlkhlhjkjkjlkjhlkhhjhkkll".char_list().map(key => "\r{key}").join(""))
  expect sheet_text(window.screen).contains("The kettle is on.")
}

test "the help names the keys that scroll it in a short window" {
  expect unkept(:folly, 1, "?", (40, 14)).screen.contains(scroll_keys)
}

// Expects that the open sheet names the keys that scroll just if it can't show all of these texts
// at once, and that this key brings the last of them into view.
fn expect_reachable(edit window: Window, texts: [Text], key: Str) {
  opening = sheet_text(window.screen)
  expect opening.contains(scroll_keys) == not texts.all(text => opening.contains(text))
  expect opening.contains("enter close")
  window.press(key.repeat(8))
  expect sheet_text(window.screen).contains(texts[texts.size - 1])
}

fn expect_pages_in_view(take start: App, columns: Columns, rows: Rows) {
  var window = Window(start, (columns, rows))
  for side in copy window.state.puzzle.tour {
    window.press(arrow_for(side))
    if window.state.sheet is none { continue }
    pages = story.pages(window.state.game)
    newest_first = List.filled_by(pages.size, at => "{at + 1}. {pages[at]}").reversed()
    expect sheet_text(window.screen).contains(newest_first[0])
    expect_reachable(edit window, newest_first, page_up)
    window.press("\r")
  }

  expect window.state.game.pages_read() == window.state.puzzle.plan.notebooks
}

test "every page falls open whole on any screen from 40 by 14, and the first can be reached" (
  plan: Plan,
  number: u16,
  columns: Columns,
  rows: Rows,
  has_save_failed: Bool,
) {
  set_time_limit(120s)
  expect_pages_in_view(App { ..App(plan, number), has_save_failed }, columns, rows)
}

test "the help names the keys that scroll it just if it doesn't fit" {
  for columns in [40, 41, 52, 60, 71, 72, 73, 80] {
    for rows in 14..=40 {
      var window = Window(App { ..App(:folly, 1), sheet: :help }, (columns, rows))
      ends: List<Text> = ["An inventor built", "shown as it is now"]
      expect_reachable(edit window, ends, page_down)
    }
  }
}

test "only Page Up and Page Down scroll the help, which opens at its top again" {
  var window = Window(App { ..App(:folly, 1), sheet: :help }, (40, 14))
  top = copy window.screen
  window.press("j{arrow_for(:south)}")
  expect window.screen == top
  window.press(page_down.repeat(8))
  expect sheet_text(window.screen).contains("shown as it is now")
  window.press("\r?")
  expect window.screen == top
}

test "other keys do nothing while the sizes are offered, and Enter keeps this house" {
  expect unkept(:villa, 13, "n").then(each("5", "0", "k")).is_same_as(unkept(:villa, 13, "n"))
  expect unkept(:villa, 13, "n50k\r").is_same_as(unkept(:villa, 13))
}

test "n offers each size of house, and Esc keeps this one" {
  chosen = unkept(:cottage, 1, "ln").then("3").state
  expect chosen.errand == :new_house(:manor) and chosen.sheet is none
  expect unkept(:cottage, 1, "ln").then("\x1b").is_same_as(unkept(:cottage, 1, "l"))
}

// Expects that 80 by 24 has every line of the map, all of the words and the keys, with nothing cut
// short.
fn expect_fit(state: App) {
  var map = tui.Frame.new(floor_plan.size(state.game.house))
  screen = Window(state).screen
  floor_plan.draw(edit map, state.game)
  lines = screen.lines()
  for row, line in map.text().lines() { expect lines[row].starts_with(line) }
  said = lines[map.rows..23].join("").replace(" ", "")
  expect [story.Telling.full, :brief].any(
    telling => said == story.narration(state.game, telling).replace(" ", "")
  )
  expect not screen.contains("…") and lines[23].contains("q quit")
}

test "each house can be won from the keyboard, and fits 80 by 24 on the way" {
  var window = unkept(each(Plan.all), each(1..=2))
  for side in copy window.state.puzzle.tour {
    window.press("{arrow_for(side)}\r")
    expect window.state.game.house.rooms.all(each => window.screen.contains(each.name.title))
    expect_fit(window.state)
  }

  expect window.screen.contains("The attic!")
}

test "a long wander fits 80 by 24" (plan: Plan, number: Int) {
  set_time_limit(120s)
  var state = App(plan, number)
  for move in model.wander(state.puzzle, number) {
    model.play(edit state.game, move)
    if state.game.news is not :refused(_, :no_door) { expect_fit(state) }
  }
}

test "the longest number fits beside the widest map" { expect_fit(App(:folly, Int.min_value())) }

// In manor 32, the last of these steps traces three shafts.
const to_wordy_step = "jkhkjljkhjlkjhkhkjjlllkkjhhhjlkkl"

test "a step with four lines of words is told briefly, and leaves the map whole" {
  window = unkept(:manor, 32, to_wordy_step)
  expect window.screen.contains("Rumbles: ")
  expect_fit(window.state)
}

// The rooms have the longest names, and the longest ripple goes off all around a player who is then
// shut in. It starts with one of two rooms that sound alike, so that no link is traced, or with a
// room that sounds like no other, so that they all are.
test "the wordiest steps fit 80 by 24, and can be read at 40 by 14" {
  (decoy, links) = each(((4, 3), 0), ((0, 3), 5))
  places = [(1, 1), (4, 2), (1, 0), (3, 0), (1, 2), (3, 2), (2, 1), decoy]
  expect Plan.all.all(plan => plan.ripple <= 5)
  names = Name.all.sorted_by(name => -name.title.size)
  var rooms = List.filled_by(places.size, i => Room {
    name: names[i],
    place: Place { column: places[i].0, row: places[i].1 },
  })

  rooms[0].cut_door(:east, 3)
  rooms[6].cut_door(:west, 3)
  settings = List.filled_by(places.size, i => Setting { dial: 3, has_shaft: i < 5 })
  var state = App(:folly, 1)
  state.game = Game(House(rooms, Odometer(settings), 0))
  state.game.walk(:east)
  expect state.game.news is :walked(step, new_links)
    and step.last_turned == 5
    and new_links.size == links
  expect state.game.house.is_stuck()
  expect_fit(state)
  expect_playable(state, (40, 14))
  expect_playable(App { ..state, has_save_failed: true }, (40, 14))
  expect_playable(App { ..state, notice: :from_saving }, each((40, 14), (80, 24)))
}

test "the ending can be read along with the loss of a visit" (plan: Plan, number: u16) {
  expect_playable(App { ..toured(plan, number), notice: :from_saving }, each((40, 14), (80, 24)))
}

test "on a small screen, the map scrolls to keep the player in view" {
  var window = unkept(:folly, 1, "", each((40, 24), (80, 12), (40, 12)))
  for side in copy window.state.puzzle.tour {
    window.state.game.walk(side)
    window.press("")
    expect window.screen.contains("@") and window.screen.contains(window.room_name())
  }
}

test "a screen that's two rows short still tells the whole ripple" {
  screen = unkept(:manor, 32, to_wordy_step, (80, 22)).screen
  expect screen.contains("under your feet. You've traced 3 shafts!")
}

// Expects that the screen has all of the words, every row of the player's room and the keys.
fn expect_playable(state: App, screen_size: (Int, Int)) {
  screen = Window(state, screen_size).screen
  unbroken = screen.replace(" ", "").replace("\n", "")
  expect [story.Telling.full, :brief].any(
    telling => unbroken.contains(state.words(telling).replace(" ", ""))
  )
  expect unbroken.ends_with("qquit")

  lines = screen.lines()
  middle = lines.find_where(line => line.contains("@")) else panic("the player is off the screen")
  expect middle >= 2 and lines[middle - 2].contains("╭") and lines[middle + 2].contains("╰")
}

test "each key is on the same row as its word, at any width" {
  state = App { ..App(:folly, 1), has_save_failed: each(false, true) }
  for columns in 40..=100 {
    screen = Window(state, (columns, 14)).screen
    keys = screen.cut_text("←↑↓→ walk").1 else panic("the keys are off the screen")
    for named in [
      "u undo", "f redo", "r reset", "t tip", "b books", "v old", "n new", "? help", "q quit",
    ] {
      expect keys.contains("  {named}")
    }

    expect keys.lines().size <= if columns >= 80 and not state.has_save_failed { 1 } else { 3 }
  }
}

test "the ledger can be read beside a folly in a narrow window" {
  screen_size = (each(60, 52), 16)
  window = unkept(:folly, 149, "kjkh", screen_size)
  window.expect_listed(["Steps      00004", "Orrery → Workshop", "Vault → Library"])
  for row in ["╭──┤ × ├──╮", "┴ Kitchen ┴", "×    @    →", "┬ ●●○     ┬"] {
    expect window.screen.contains(row)
  }

  expect_playable(window.state, screen_size)
}

test "at 51 columns there's no ledger" {
  screen = unkept(:folly, 149, "kjkh", (51, 16)).screen
  expect not screen.contains("Steps") and not screen.contains("Orrery → Workshop")
}

type Columns = Int where 40 <= it <= 100
type Rows = Int where 14 <= it <= 30

test "a wander can be followed on any screen from 40 by 14" (
  plan: Plan,
  seed: u16,
  columns: Columns,
  rows: Rows,
) {
  set_time_limit(120s)
  var state = App(plan, seed)
  for move in model.wander(state.puzzle, seed) {
    model.play(edit state.game, move)
    if state.game.news is not :refused(_, _) { expect_playable(state, (columns, rows)) }
  }
}

// Returns the part of each line that's in these columns.
fn columns_of(lines: [Str], from: Size, to: Size) -> List<Text> {
  lines.map(line => {
    var part = ""
    for column, each in line.char_list() {
      if from <= column < to { part.push_char(each) }
    }

    "{part.trim_end()}"
  })
}

// Expects a ledger of at least 18 columns from a width of 52, none below that, and the map in the
// rest. The ledger has no word broken, and only a short window may cut it off.
fn expect_width_shared(state: App, columns: Columns, rows: Rows) {
  screen = Window(state, (columns, rows)).screen
  (map_columns, map_rows) = floor_plan.size(state.game.house)
  said = tui.wrap([tui.Run { text: fitted_words(state, columns) }], columns)
  first_words = said[0].map(run => run.text).join("")
  height = screen.lines().find_where(line => line.starts_with(first_words.trim_end()))
    else panic("the words are off the screen")
  lines = screen.lines()[..height]

  width = min(map_columns, if columns >= 52 { columns - 19 } else { columns })
  var map = tui.Frame.new((width, height))
  floor_plan.draw(edit map, state.game, state.rumbling_room())
  expect columns_of(lines, 0, width).join("\n").trim_end() == map.text().trim_end()

  beside = columns_of(lines, width, columns).join(" ").words().list().join(" ")
  if columns < 52 {
    expect beside.is_empty()
    return
  }

  expect beside.starts_with(
    "The Odometer House {state.puzzle.plan.name} no. {state.puzzle.number} Steps {state.game.trail.size.zero_pad(5)}"
  )

  if height < map_rows { return }
  for source, lead in state.game.chart.leads {
    :suspects(rooms) = lead else continue
    target = if rooms is [only] { state.game.house.title(only) } else { "" }
    expect beside.contains("{state.game.house.title(source)} → {target}")
  }
}

test "the map and the ledger share any width in a wander" (
  plan: Plan,
  seed: u16,
  columns: Columns,
  rows: Rows,
) {
  set_time_limit(120s)
  var state = App(plan, seed)
  for move in model.wander(state.puzzle, seed) {
    model.play(edit state.game, move)
    if state.game.news is not :refused(_, _) { expect_width_shared(state, columns, rows) }
  }
}

test "they share every width at the end of a tour" {
  state = toured(each(Plan.all), 1)
  for columns in 40..=100 {
    for rows in [16, 30] { expect_width_shared(state, columns, rows) }
  }
}

// A folly has eight shafts and a map of 20 rows, and so has this house. The player walks east along
// the rooms that drive them, and every rumble comes from far to the south-east.
test "a tall window has the whole ledger, even if that's longer than the map" {
  names = Name.all.sorted_by(name => -name.title.size)
  rooms = List.filled_by(17, i => Room {
    name: if i % 2 == 0 { names[i / 2] } else { :vault },
    place: if i % 2 == 0 {
      Place { column: i / 2, row: 1 }
    } else {
      Place { column: 10 + i, row: 3 }
    },
    doors: [true; 4],
  })

  settings = List.filled_by(17, i => Setting { dial: 3, has_shaft: i % 2 == 0 and i < 16 })
  var state = App(:folly, each(1, Int.min_value()))
  state.game = Game(House(rooms, Odometer(settings), 0))
  for _ in 0..8 { state.game.walk(:east) }
  window = Window(state, (52, 30))
  expect window.screen.count("suspects") == 8 and not window.screen.contains("…")

  longer = window.then("u").screen
  expect longer.contains("Ahead") and longer.count("suspects") == 8 and not longer.contains("…")
}

// Returns the same house, with the rooms of the long ripple and the stair listed last.
fn relisted(puzzle: builder.Puzzle) -> House {
  (start, cut) = (puzzle.start, puzzle.plan.stair() + 1)
  settings = start.odometer.wheels.map(wheel => wheel.setting)
  House(
    start.rooms[cut..] + start.rooms[..cut],
    Odometer(settings[cut..] + settings[..cut]),
    (start.player - cut).floor_mod(start.rooms.size),
  )
}

// Returns the map and the ledger, from a screen that's tall enough for any ending.
fn above_ending(state: App) -> Text {
  screen = Window(state, (80, 30)).screen
  "{screen.cut_text("The attic!").0}"
}

// Only the pages and the ending may tell which rooms come first.
fn expect_order_hidden(plan: Plan, seed: Int) {
  var state = App(plan, seed)
  var other = App { ..state, game: Game(relisted(state.puzzle)) }
  for move in model.wander(state.puzzle, seed) {
    model.play(edit state.game, move)
    model.play(edit other.game, move)
    has_clues = match state.game.news {
      :walked(step, new_links) => step.last_turned > step.from or not new_links.is_empty()
      :arrived(new_links) | :wound_back(new_links) => not new_links.is_empty()
      :refused(_, _) | :nothing_ahead | :advised(_) | :returned => false
    }

    if state.game.house.is_won() {
      expect above_ending(state) == above_ending(other)
    } else if has_clues {
      expect Window(state).screen == Window(other).screen
    }
  }
}

test "the screen doesn't follow the hidden order of the rooms" (plan: Plan, seed: u16) {
  set_time_limit(120s)
  expect_order_hidden(plan, seed)
}

test "nor do two links that one step establishes" { expect_order_hidden(:manor, 7) }

test "nor does a link that the step into the attic establishes" {
  expect_order_hidden(:manor, 48944)
}

// Returns the same house, with one room starting some quarters further round.
fn with_room_turned(start: House, index: Size, quarters: Int) -> House {
  var settings = start.odometer.wheels.map(wheel => wheel.setting)
  settings[index].dial = (settings[index].dial + quarters) % 4
  House(start.rooms, Odometer(settings), start.player)
}

// Returns the rooms that the latest step turned.
fn turned_rooms(game: Game) -> (Size, Size)? {
  if game.news is :walked(step, _) { some((step.from, step.last_turned)) } else { none }
}

// Plays two houses that differ in one room's dial. Until that room is seen or sets off a different
// ripple, the player has no way to tell them apart, so the screen mustn't either.
fn expect_dial_hidden(puzzle: builder.Puzzle, index: Size, quarters: Int) {
  var state = App { puzzle, game: Game(puzzle.start) }
  var other = App { puzzle, game: Game(with_room_turned(puzzle.start, index, quarters)) }
  for move in model.wander(puzzle, puzzle.number) {
    model.play(edit state.game, move)
    model.play(edit other.game, move)
    is_seen = [state.game, other.game].any(game => game.chart.last_seen[index] is not none)
    if is_seen or turned_rooms(state.game) != turned_rooms(other.game) { return }
    if turned_rooms(state.game) is some((first, last)) and first < last {
      expect Window(state).screen == Window(other).screen
    }
  }
}

test "the screen doesn't depend on the dial of a room that hasn't been seen" (
  plan: Plan,
  seed: u16,
) {
  set_time_limit(120s)
  puzzle = builder.build(plan, seed)
  for index in 0..puzzle.start.rooms.size {
    for quarters in 1..=3 { expect_dial_hidden(puzzle, index, quarters) }
  }
}

type Choices = List<u8> where it.size <= 30

test "any keys can be pressed on a screen of any size" (columns: u8, rows: u8, choices: Choices) {
  var window = unkept(:villa, 1, "", (Int(columns), Int(rows)))
  for choice in choices {
    window.press_any(choice)
    expect window.screen.lines().size <= rows
  }
}
