// The dialogs that are laid over the map.
import extra/term_ui as ui
import extra/tui { Run, Style }
import ./address { Address }
import ./app { App, Page, Sheet }
import ./book
import ./builder { Plan }
import ./floor_plan { faded_style, link_style, notebook_style, player_style, suspect_style }
import ./game { Game }
import ./story

table title(sheet: Sheet) -> Str {
  :help         => "The Odometer House"
  :notebooks(_) => "The inventor's notebooks"
  :new_house    => "Another house"
  :restart      => "Start again"
  :book         => "The visitors' book"
  :forget(_)    => "Forget a house"
}

const max_columns = 72

// The book's list takes whatever room it's given. No sheet is drawn larger than the screen.
table size(sheet: Sheet) -> (ui.Length, ui.Length) {
  :book => (:fixed(56), :fixed(book.rows))
  :help or :notebooks(_) or :new_house or :restart or :forget(_) => (:at_most(max_columns), :fit)
}

pub fn show(edit state: App, sheet: Sheet, screen_size: (Size, Size)) {
  (width, height) = size(sheet)
  ui.dialog(title(sheet), title(sheet), width: width, height: height, gap: 1, () => {
    match sheet {
      :help => reading(screen_size, opens_at_end: false, help)
      :notebooks(opens_at) => notebooks(state.game, opens_at, screen_size)
      :new_house => new_house(edit state)
      :restart => restart(edit state)
      :book => visitors(edit state)
      :forget(address) => forget(edit state, address)
    }

    if ui.is_pressed(:enter, help: "close") or ui.is_pressed(:escape) or ui.is_pressed(:char(' ')) {
      state.sheet = if sheet is :forget(_) { some(:book) } else { none }
    }

    if ui.is_pressed(:char('q'), help: "quit") { quit(edit state) }
    ui.key_help()
  })
}

// The keeper still attends to this pass of the view, so an unsaved change gets its last try.
pub fn quit(edit state: App) {
  state.errand = :quit
  ui.quit()
}

type Row = List<Run>

// What a sheet's border and padding take, and its line of keys with the gap above that.
const frame_columns = 4
const frame_rows = 4

// A scroll bar, and the gap before it.
const bar_columns = 2

// Shows the rows that `wrapped` gives for a width. If they don't fit they scroll, and the keys stay
// in view below them.
fn reading(screen_size: (Size, Size), opens_at_end: Bool, wrapped: fn(Size) -> List<Row>) {
  columns = max(min(screen_size.0, max_columns) - frame_columns, bar_columns)
  room = max(screen_size.1 - frame_rows, 1)
  ui.column(width: :fixed(columns), () => {
    whole = wrapped(columns)
    if whole.size <= room {
      for row in take whole { ui.styled_text(row) }
      return
    }

    rows = wrapped(columns - bar_columns)
    ui.scroll_list(
      "rows",
      rows.size,
      follows_end: opens_at_end,
      takes_focus: false,
      height: :fixed(room - 1),
      at => ui.styled_text(rows[at]),
    )
    ui.label("Page Up/Page Down scroll")
  })
}

fn help(columns: Size) -> List<Row> {
  paragraphs = [
    "An inventor built this house like a mileage counter. Find all of her notebooks, and then climb to the attic.",
    "You can walk where two doors meet. Each room that you leave turns a quarter turn clockwise. When a room comes full circle, a hidden shaft may turn another one a quarter, and so on. Listen for the rumble, and then walk into a suspect or hear it again from elsewhere.",
    "No room has two drivers, and shafts never loop.",
  ]
  marks = [
    ("@", player_style, "you, with an arrow at each way on"),
    ("■", notebook_style, "a notebook"),
    ("●●●", Style {}, "a room's dial: one more turn brings this one full circle"),
    ("?", suspect_style, "a rumble may have come from here"),
    ("→Lib", link_style, "this room drives the Library (→× if it drives nothing)"),
    ("╭──╮", faded_style, "a room as you last saw it, which may have turned since"),
    ("╭──╮", link_style, "a room whose shaft you've traced, shown as it is now"),
  ]
  key = marks.flat_map(((mark, style, meaning)) => legend(mark, style, meaning, columns))
  spaced(paragraphs.map(text => tui.wrap([Run { text }], columns)) + [key])
}

const mark_columns = 6

fn legend(mark: Str, style: Style, meaning: Str, columns: Size) -> List<Row> {
  var rows = tui.wrap([Run { text: meaning }], max(columns - mark_columns, 0))
  for at, edit row in rows {
    row.insert(0, Run { text: (if at == 0 { mark } else { "" }).pad_end(mark_columns), style })
  }

  rows
}

fn notebooks(game: Game, opens_at: Page, screen_size: (Size, Size)) {
  pages = story.pages(game)
  if pages.is_empty() {
    ui.text("You haven't found one yet. Look for ■ on the map.")
    return
  }

  entries = List.filled_by(pages.size, number => [
    Run { text: "{number + 1}. ", style: notebook_style },
    Run { text: pages[number], style: Style { italic: true, bold: number + 1 == pages.size } },
  ])
  reading(
    screen_size,
    opens_at_end: opens_at is :newest,
    columns => spaced(entries.map(runs => tui.wrap(runs, columns))),
  )
}

// Puts a blank row between each paragraph and the next.
fn spaced(paragraphs: [List<Row>]) -> List<Row> { paragraphs.join([[Run { text: " " }]]) }

fn new_house(edit state: App) {
  ui.column(() => {
    for position, plan in Plan.all {
      rooms = plan.columns * plan.rows
      ui.label(
        "{position + 1}  A {plan.name} of {rooms} rooms, with a ripple through {plan.ripple} shafts"
      )
      if ui.is_pressed(:char(Char(u8('1' + position)))) {
        state.errand = :new_house(plan)
        state.sheet = none
      }
    }
  })
}

fn restart(edit state: App) {
  ui.text("Wind back {state.game.trail.size.with_noun("step", "steps")}?")
  if ui.is_pressed(:char('y'), help: "yes") {
    state.restart()
    state.sheet = none
  }

  if ui.is_pressed(:char('n'), help: "no") { state.sheet = none }
}

fn visitors(edit state: App) {
  book.show(edit state.book)
  address = state.book.selected_house() else return
  if ui.is_pressed(:enter, help: "return") {
    state.errand = :return_to(address)
    state.sheet = none
  }

  if ui.is_pressed(:char('x'), help: "forget") { state.sheet = :forget(address) }
  if ui.is_pressed(:escape, help: "close") { state.sheet = none }
}

fn forget(edit state: App, address: Address) {
  ui.text("Forget {address.title()}, best and all?")
  if ui.is_pressed(:char('y'), help: "yes") { state.errand = :forget(address) }
  if ui.is_pressed(:char('n'), help: "no") { state.sheet = :book }
}
