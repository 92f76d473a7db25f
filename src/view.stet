// What the screen shows, and what each key does.
import extra/term_ui as ui
import extra/tui { Key, Run, Style }
import ./app { App }
import ./floor_plan
import ./ledger
import ./room { Side }
import ./sheets
import ./wrapping { row_count }

// How long each room stays lit as a ripple is played back.
const time_per_room = 350ms

// What 24 rows leave between the tallest map and the line of keys.
const rows_for_words = 3

// A screen that's narrower than this has no ledger.
const columns_for_both = 52
const min_ledger_columns = 18

table keys_for(side: Side) -> [Key; 2] {
  :north => [:up, :char('k')]
  :east  => [:right, :char('l')]
  :south => [:down, :char('j')]
  :west  => [:left, :char('h')]
}

// The line of keys lists these after the arrows. They have to fit one row of 80 columns.
const key_words: List<(Char, Text)> = [
  ('u', "undo"),
  ('f', "redo"),
  ('r', "reset"),
  ('t', "tip"),
  ('b', "books"),
  ('v', "old"),
  ('n', "new"),
  ('?', "help"),
  ('q', "quit"),
]

const key_gap = 2

pub fn show(edit state: App) {
  screen_size = map_and_words(state)
  play_ripple(edit state)
  handle_keys(edit state)
  if state.sheet is some(sheet) {
    sheets.show(edit state, sheet, screen_size)

    // A sheet can cover the whole screen.
    if state.has_save_failed { ui.overlay(:bottom_right, () => not_saved()) }
  } else {
    key_line(state)
  }
}

// Returns the columns and rows that it was given. A view can only learn a size from an element that
// fills it, and the sheets need the screen's to tell whether they have to scroll. While a sheet is
// open there's no line of keys, so this element is the whole screen.
fn map_and_words(state: App) -> (Size, Size) {
  var given: (Size, Size) = (0, 0)
  ui.with_size((columns, rows) => {
    given = (columns, rows)
    said = fitted_words(state, columns)

    // On a short screen the map makes way for the words, since it can scroll and they can't.
    map_and_ledger(state, columns, max(rows - row_count(said, columns), floor_plan.room_height))
    ui.text(said)
  })

  given
}

// On a narrow screen the map makes way for the ledger too.
fn map_and_ledger(state: App, columns: Size, max_rows: Size) {
  (map_columns, map_rows) = floor_plan.size(state.game.house)
  if columns < columns_for_both {
    map(state, min(map_columns, columns), min(map_rows, max_rows))
    return
  }

  ledger_columns = max(columns - map_columns - 1, min_ledger_columns)
  rows = min(max(map_rows, ledger.min_rows(state.puzzle, state.game, ledger_columns)), max_rows)
  ui.row(height: :at_most(rows), gap: 1, () => {
    map(state, columns - ledger_columns - 1, rows)
    ui.column(width: :fill, () => ledger.show(state.puzzle, state.game))
  })
}

fn map(state: App, columns: Size, rows: Size) {
  ui.canvas(width: :fixed(columns), height: :at_most(rows), (edit frame) => {
    floor_plan.draw(edit frame, state.game, state.rumbling_room())
  })
}

fn fitted_words(state: App, columns: Size) -> Text {
  full = state.words(:full)
  if row_count(full, columns) <= rows_for_words { full } else { state.words(:brief) }
}

// It waits while a sheet covers the map. Each step has its own timer, so that its first room is lit
// for the full time.
fn play_ripple(edit state: App) {
  if state.sheet is not none or state.rumbling_room() is none { return }
  if ui.every("ripple {state.game.trail.size}", time_per_room) { state.rooms_played_back += 1 }
}

fn handle_keys(edit state: App) {
  for side in Side.all {
    for key in keys_for(side) {
      if ui.is_pressed(key) { state.walk(side) }
    }
  }

  if ui.is_pressed(:char('u')) { state.wind_back() }
  if ui.is_pressed(:char('f')) { state.redo() }
  if ui.is_pressed(:char('r')) { state.ask_to_restart() }
  if ui.is_pressed(:char('t')) { state.ask_for_tip() }
  if ui.is_pressed(:char('b')) { state.sheet = :notebooks(:first) }
  if ui.is_pressed(:char('v')) { state.errand = :open_book }
  if ui.is_pressed(:char('n')) { state.sheet = :new_house }
  if ui.is_pressed(:char('?')) { state.sheet = :help }
  if ui.is_pressed(:char('q')) { sheets.quit(edit state) }
}

fn key_line(state: App) {
  ui.row(gap: key_gap, () => {
    ui.column(width: :fixed(9), () => {
      ui.styled_text([
        Run { text: "←↑↓→", style: Style { bold: true } },
        Run { text: " walk", style: floor_plan.faded_style },
      ])

      // This takes no extra row on a narrow screen, where the keys wrap.
      if state.has_save_failed { not_saved() }
    })

    ui.with_size(height: :fit, (columns, _) => {
      for runs in take key_rows(columns) { ui.styled_text(runs) }
    })
  })
}

// `ui.key_help` wraps at any space, which can part a key from its word.
fn key_rows(columns: Size) -> List<List<Run>> {
  var rows = List<List<Run>>()
  for (key, word) in key_words {
    width = key_gap + "{key} {word}".size
    if edit rows.last() is some(row) and row.sum(run => run.text.size) + width <= columns {
      row.push(Run { text: " ".repeat(key_gap) })
    } else {
      rows.push([])
    }

    rows[rows.size - 1].append([
      Run { text: "{key} " },
      Run { text: word, style: floor_plan.faded_style },
    ])
  }

  rows
}

fn not_saved() {
  ui.label("Not saved", style: Style { color: :red, bold: true, reverse: true })
}
