// How the screen is laid out, and how it plays a ripple back. keys.tests, sheets.tests,
// ledger.tests and secrets.tests have the rest of what the player sees.
import ./builder { Plan }
import ./game { Game }
import ./house { House }
import ./keyboard { arrow_for, sides_of }
import ./model
import ./odometer { Odometer, Setting }
import ./room { Name, Place, Room }
import ./samples
import ./screens { Columns, Rows, columns_of }
import ./sittings { Window, toured, unkept }
import ./story

test "a ripple lights up one room after another, and then stops" {
  var window = Window(App { ..App(:cottage, 1), game: Game(samples.small_house()) })
  window.press("h\rkl")
  for name in ["Library", "Stair", ""] {
    lit = window.state.game.house.rooms.filter(each => window.highlighted.contains(each.name.title))
    expect lit.map(each => each.name.title).join(" ") == name
    window.wait(time_per_room)
  }

  expect window.session.next_timeout() is none
}

test "the ripple of a step that's taken again is played from the start" {
  var window = unkept(:villa, 13, "kll")
  first = window.state.rumbling_room()
  window.wait(time_per_room)
  expect first is not none and window.state.rumbling_room() is none

  window.press("uf")
  expect window.state.rumbling_room() == first
}

// Expects that 80 by 24 has every line of the map, all of the words and the keys, with nothing cut
// short.
fn expect_fit(state: App) {
  var map = tui.Frame.new(floor_plan.size(state.game.house))
  screen = Window(state).screen
  floor_plan.draw(edit map, state.game)
  lines = screen.lines()
  for row, line in map.text().lines() { expect lines[row].starts_with(line) }
  said = lines[map.rows..23].join("").replace(" ", "")
  expect [story.Telling.full, :brief].any(
    telling => said == story.narration(state.game, telling).replace(" ", "")
  )
  expect not screen.contains("…") and lines[23].contains("q quit")
}

test "each house can be won from the keyboard, and fits 80 by 24 on the way" {
  var window = unkept(each(Plan.all), each(1..=2))
  for side in copy window.state.puzzle.tour {
    window.press("{arrow_for(side)}\r")
    expect window.state.game.house.rooms.all(each => window.screen.contains(each.name.title))
    expect_fit(window.state)
  }

  expect window.screen.contains("The attic!")
}

test "a long wander fits 80 by 24" (plan: Plan, number: Int) {
  set_time_limit(120s)
  var state = App(plan, number)
  for move in model.wander(state.puzzle, number) {
    model.play(edit state.game, move)
    if state.game.news is not :refused(_, :no_door) { expect_fit(state) }
  }
}

test "the longest number fits beside the widest map" { expect_fit(App(:folly, Int.min_value())) }

// In manor 32, the last of these steps traces three shafts.
const to_wordy_step = "jkhkjljkhjlkjhkhkjjlllkkjhhhjlkkl"

test "a step with four lines of words is told briefly, and leaves the map whole" {
  window = unkept(:manor, 32, to_wordy_step)
  expect window.screen.contains("Rumbles: ")
  expect_fit(window.state)
}

// The rooms have the longest names, and the longest ripple goes off all around a player who is then
// shut in. It starts with one of two rooms that sound alike, so that no link is traced, or with a
// room that sounds like no other, so that they all are.
test "the wordiest steps fit 80 by 24, and can be read at 40 by 14" {
  (decoy, links) = each(((4, 3), 0), ((0, 3), 5))
  places = [(1, 1), (4, 2), (1, 0), (3, 0), (1, 2), (3, 2), (2, 1), decoy]
  expect Plan.all.all(plan => plan.ripple <= 5)
  names = Name.all.sorted_by(name => -name.title.size)
  var rooms = List.filled_by(places.size, i => Room {
    name: names[i],
    place: Place { column: places[i].0, row: places[i].1 },
  })

  rooms[0].cut_door(:east, 3)
  rooms[6].cut_door(:west, 3)
  settings = List.filled_by(places.size, i => Setting { dial: 3, has_shaft: i < 5 })
  var state = App(:folly, 1)
  state.game = Game(House(rooms, Odometer(settings), 0))
  state.game.walk(:east)
  expect state.game.news is :walked(step, new_links)
    and step.last_turned == 5
    and new_links.size == links
  expect state.game.house.is_stuck()
  expect_fit(state)
  expect_playable(state, (40, 14))
  expect_playable(App { ..state, has_save_failed: true }, (40, 14))
  expect_playable(App { ..state, notice: :from_saving }, each((40, 14), (80, 24)))
}

test "the ending can be read along with the loss of a visit" (plan: Plan, number: u16) {
  expect_playable(App { ..toured(plan, number), notice: :from_saving }, each((40, 14), (80, 24)))
}

test "the longest ending is whole at 40 by 14, at the cost of the attic's bottom wall" {
  var state = App { ..App(:folly, 1), notice: :from_saving }
  for side in sides_of("hl".repeat(512)) + state.puzzle.tour { state.game.walk(side) }
  window = Window(state, (40, 14))
  expect window.shows("\"1068 steps,\"") and window.shows(state.words(:full))
  expect window.shows("│    @    │") and not window.shows("╰") and window.shows("q quit")
}

test "on a small screen, the map scrolls to keep the player in view" {
  var window = unkept(:folly, 1, "", each((40, 24), (80, 12), (40, 12)))
  for side in copy window.state.puzzle.tour {
    window.state.game.walk(side)
    window.press("")
    expect window.screen.contains("@") and window.screen.contains(window.room_name())
  }
}

test "a screen that's two rows short still tells the whole ripple" {
  screen = unkept(:manor, 32, to_wordy_step, (80, 22)).screen
  expect screen.contains("under your feet. You've traced 3 shafts!")
}

// Expects that the screen has all of the words, every row of the player's room and the keys.
fn expect_playable(state: App, screen_size: (Int, Int)) {
  screen = Window(state, screen_size).screen
  unbroken = screen.replace(" ", "").replace("\n", "")
  expect [story.Telling.full, :brief].any(
    telling => unbroken.contains(state.words(telling).replace(" ", ""))
  )
  expect unbroken.ends_with("qquit")

  lines = screen.lines()
  middle = lines.find_where(line => line.contains("@")) else panic("the player is off the screen")
  expect middle >= 2 and lines[middle - 2].contains("╭") and lines[middle + 2].contains("╰")
}

test "each key is on the same row as its word, at any width" {
  state = App { ..App(:folly, 1), has_save_failed: each(false, true) }
  for columns in 40..=100 {
    screen = Window(state, (columns, 14)).screen
    keys = screen.cut_text("←↑↓→ walk").1 else panic("the keys are off the screen")
    for named in [
      "u undo", "f redo", "r reset", "t tip", "b books", "v old", "n new", "? help", "q quit",
    ] {
      expect keys.contains("  {named}")
    }

    expect keys.lines().size <= if columns >= 80 and not state.has_save_failed { 1 } else { 3 }
  }
}

test "the ledger can be read beside a folly in a narrow window" {
  screen_size = (each(60, 52), 16)
  window = unkept(:folly, 149, "kjkh", screen_size)
  window.expect_listed(["Steps      00004", "Orrery → Workshop", "Vault → Library"])
  for row in ["╭──┤ × ├──╮", "┴ Kitchen ┴", "×    @    →", "┬ ●●○     ┬"] {
    expect window.screen.contains(row)
  }

  expect_playable(window.state, screen_size)
}

test "at 51 columns there's no ledger" {
  screen = unkept(:folly, 149, "kjkh", (51, 16)).screen
  expect not screen.contains("Steps") and not screen.contains("Orrery → Workshop")
}

test "a wander can be followed on any screen from 40 by 14" (
  plan: Plan,
  seed: u16,
  columns: Columns,
  rows: Rows,
) {
  set_time_limit(120s)
  var state = App(plan, seed)
  for move in model.wander(state.puzzle, seed) {
    model.play(edit state.game, move)
    if state.game.news is not :refused(_, _) { expect_playable(state, (columns, rows)) }
  }
}

// Expects a ledger of at least 18 columns from a width of 52, none below that, and the map in the
// rest. The ledger has no word broken, and only a short window may cut it off.
fn expect_width_shared(state: App, columns: Columns, rows: Rows) {
  screen = Window(state, (columns, rows)).screen
  (map_columns, map_rows) = floor_plan.size(state.game.house)
  said = tui.wrap([tui.Run { text: fitted_words(state, columns) }], columns)
  first_words = said[0].map(run => run.text).join("")
  height = screen.lines().find_where(line => line.starts_with(first_words.trim_end()))
    else panic("the words are off the screen")
  lines = screen.lines()[..height]

  width = min(map_columns, if columns >= 52 { columns - 19 } else { columns })
  var map = tui.Frame.new((width, height))
  floor_plan.draw(edit map, state.game, state.rumbling_room())
  expect columns_of(lines, 0, width).join("\n").trim_end() == map.text().trim_end()

  beside = columns_of(lines, width, columns).join(" ").words().list().join(" ")
  if columns < 52 {
    expect beside.is_empty()
    return
  }

  expect beside.starts_with(
    "The Odometer House {state.puzzle.plan.name} no. {state.puzzle.number} Steps {state.game.trail.size.zero_pad(5)}"
  )

  if height < map_rows { return }
  for source, lead in state.game.chart.leads {
    :suspects(rooms) = lead else continue
    target = if rooms is [only] { state.game.house.title(only) } else { "" }
    expect beside.contains("{state.game.house.title(source)} → {target}")
  }
}

test "the map and the ledger share any width in a wander" (
  plan: Plan,
  seed: u16,
  columns: Columns,
  rows: Rows,
) {
  set_time_limit(120s)
  var state = App(plan, seed)
  for move in model.wander(state.puzzle, seed) {
    model.play(edit state.game, move)
    if state.game.news is not :refused(_, _) { expect_width_shared(state, columns, rows) }
  }
}

test "the map and the ledger share every width at the end of a tour" {
  state = toured(each(Plan.all), 1)
  for columns in 40..=100 {
    for rows in [16, 30] { expect_width_shared(state, columns, rows) }
  }
}

// A folly has eight shafts and a map of 20 rows, and so has this house. The player walks east along
// the rooms that drive them, and every rumble comes from far to the south-east.
test "a tall window has the whole ledger, even if that's longer than the map" {
  names = Name.all.sorted_by(name => -name.title.size)
  rooms = List.filled_by(17, i => Room {
    name: if i % 2 == 0 { names[i / 2] } else { :vault },
    place: if i % 2 == 0 {
      Place { column: i / 2, row: 1 }
    } else {
      Place { column: 10 + i, row: 3 }
    },
    doors: [true; 4],
  })

  settings = List.filled_by(17, i => Setting { dial: 3, has_shaft: i % 2 == 0 and i < 16 })
  var state = App(:folly, each(1, Int.min_value()))
  state.game = Game(House(rooms, Odometer(settings), 0))
  for _ in 0..8 { state.game.walk(:east) }
  window = Window(state, (52, 30))
  expect window.screen.count("suspects") == 8 and not window.screen.contains("…")

  longer = window.then("u").screen
  expect longer.contains("Ahead") and longer.count("suspects") == 8 and not longer.contains("…")
}
