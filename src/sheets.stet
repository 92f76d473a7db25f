// The dialogs that are laid over the map.
import extra/term_ui as ui
import extra/tui { Run, Style }
import ./app { App, Sheet }
import ./book
import ./builder { Plan }
import ./floor_plan { faded_style, link_style, notebook_style, player_style, suspect_style }
import ./shelf { Address }
import ./story

table title(sheet: Sheet) -> Str {
  :help      => "The Odometer House"
  :notebooks => "The inventor's notebooks"
  :new_house => "Another house"
  :restart   => "Start again"
  :book      => "The visitors' book"
  :forget(_) => "Forget a house"
}

// The book's list takes whatever room it's given. No sheet is drawn larger than the screen.
table size(sheet: Sheet) -> (ui.Length, ui.Length) {
  :book => (:fixed(56), :fixed(book.rows))
  :help or :notebooks or :new_house or :restart or :forget(_) => (:at_most(72), :fit)
}

pub fn show(edit state: App, sheet: Sheet) {
  (width, height) = size(sheet)
  ui.dialog(title(sheet), title(sheet), width: width, height: height, gap: 1, () => {
    match sheet {
      :help => help()
      :notebooks => notebooks(state)
      :new_house => new_house(edit state)
      :restart => restart(edit state)
      :book => visitors(edit state)
      :forget(address) => forget(edit state, address)
    }

    if ui.is_pressed(:enter, help: "close") or ui.is_pressed(:escape) or ui.is_pressed(:char(' ')) {
      state.sheet = if sheet is :forget(_) { some(:book) } else { none }
    }

    if ui.is_pressed(:char('q'), help: "quit") { quit(edit state) }
    ui.key_help()
  })
}

// The keeper still attends to this pass of the view, so an unsaved change gets its last try.
pub fn quit(edit state: App) {
  state.errand = :quit
  ui.quit()
}

fn help() {
  ui.text(
    "An inventor built this house like a mileage counter. Find all of her notebooks, and then climb to the attic."
  )
  ui.text(
    "You can walk where two doors meet. Each room that you leave turns a quarter turn clockwise. When a room comes full circle, a hidden shaft may turn another one a quarter, and so on. Listen for the rumble, and then walk into a suspect or hear it again from elsewhere."
  )
  ui.text("No room has two drivers, and shafts never loop.")
  ui.column(() => {
    legend("@", player_style, "you, with an arrow at each way on")
    legend("■", notebook_style, "a notebook")
    legend("●●●", Style {}, "a room's dial: one more turn brings this one full circle")
    legend("?", suspect_style, "a rumble may have come from here")
    legend("→Lib", link_style, "this room drives the Library (→× if it drives nothing)")
    legend("╭──╮", faded_style, "a room as you last saw it, which may have turned since")
    legend("╭──╮", link_style, "a room whose shaft you've traced, shown as it is now")
  })
}

fn legend(mark: Str, style: Style, meaning: Str) {
  ui.row(() => {
    ui.label(mark, style: style, width: :fixed(6))
    ui.text(meaning, width: :fill)
  })
}

fn notebooks(state: App) {
  pages = story.pages(state.game)
  if pages.is_empty() { ui.text("You haven't found one yet. Look for ■ on the map.") }
  for number, page in pages {
    ui.styled_text([
      Run { text: "{number + 1}. ", style: notebook_style },
      Run { text: page, style: Style { italic: true, bold: number + 1 == pages.size } },
    ])
  }
}

fn new_house(edit state: App) {
  ui.column(() => {
    for position, plan in Plan.all {
      rooms = plan.columns * plan.rows
      ui.label(
        "{position + 1}  A {plan.name} of {rooms} rooms, with a ripple through {plan.ripple} shafts"
      )
      if ui.is_pressed(:char(Char(u8('1' + position)))) {
        state.errand = :new_house(plan)
        state.sheet = none
      }
    }
  })
}

fn restart(edit state: App) {
  ui.text("Wind back {state.game.trail.size.with_noun("step", "steps")}?")
  if ui.is_pressed(:char('y'), help: "yes") {
    state.restart()
    state.sheet = none
  }

  if ui.is_pressed(:char('n'), help: "no") { state.sheet = none }
}

fn visitors(edit state: App) {
  book.show(edit state.book)
  address = state.book.selected_house() else return
  if ui.is_pressed(:enter, help: "return") {
    state.errand = :return_to(address)
    state.sheet = none
  }

  if ui.is_pressed(:char('x'), help: "forget") { state.sheet = :forget(address) }
  if ui.is_pressed(:escape, help: "close") { state.sheet = none }
}

fn forget(edit state: App, address: Address) {
  ui.text("Forget {address.title()}, best and all?")
  if ui.is_pressed(:char('y'), help: "yes") { state.errand = :forget(address) }
  if ui.is_pressed(:char('n'), help: "no") { state.sheet = :book }
}
