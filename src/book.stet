// The visitors' book, which has a line for each kept house.
import extra/term_ui as ui
import extra/tui { Run }
import ./address { Address }
import ./floor_plan { notebook_style }
import ./game { Game }
import ./ledger

pub data Line { steps: Size, notebooks: Text, best: Size? }

// Reading a house means building it and walking its whole trail, which is too slow to do for them
// all at once. So a line is only filled in, or struck out, when it could come into view.
pub data Book { houses: List<Address> = [], lines: Map<Address, Line> = Map(), selected: Size = 0 }

// The book's sheet is never taller than this.
pub const rows = 20

// The columns that it takes to line the houses up.
const columns_to_align = 48

pub fn Line.new(kept: Game) -> Line {
  Line {
    steps: kept.trail.size,
    notebooks: ledger.notebook_marks(kept.house),
    best: kept.best?.size,
  }
}

pub fn Book.selected_house(self) -> Address? { @houses.get(@selected) }

pub fn Book.blank_in_view(self) -> Address? {
  @houses[max(@selected - rows, 0)..].first_items(2 * rows)
    .first_where(address => not @lines.has(address))
}

// The selection stays on its house, or else where it was.
pub fn Book.strike_out(edit self, address: Address) {
  at = @houses.find(address) else return
  _ = @houses.remove(at)
  if @selected > 0 and (at < @selected or @selected == @houses.size) { @selected -= 1 }
}

pub fn show(edit book: Book) {
  if book.houses.is_empty() {
    ui.text("The book is empty. A house is kept from your first step in it.")
    return
  }

  ui.with_size((columns, _) => {
    book.selected = ui.list("houses", book.houses.size, book.selected, at => {
      address = book.houses[at]
      if book.lines.get(address) is some(line) {
        ui.styled_text(runs(address, line, is_aligned: columns >= columns_to_align))
      } else {
        ui.label("")
      }
    })
  })

  if ui.is_pressed(:char('k')) and book.selected > 0 { book.selected -= 1 }
  if ui.is_pressed(:char('j')) and book.selected + 1 < book.houses.size { book.selected += 1 }
}

fn runs(address: Address, line: Line, is_aligned: Bool) -> List<Run> {
  [
    Run { text: cell(address.title(), 14, is_aligned) },
    Run { text: cell("step {line.steps}", 11, is_aligned) },
    Run { text: cell(line.notebooks, 6, is_aligned), style: notebook_style },
    Run { text: if line.best is some(best) { "best {best}" } else { "" } },
  ]
}

fn cell(text: Str, columns: Size, is_aligned: Bool) -> Text {
  if is_aligned { "{text.pad_end(columns)} " } else { "{text} " }
}
