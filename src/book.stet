// The visitors' book, which has a line for each kept house.
import extra/term_ui as ui
import extra/tui { Run }
import ./floor_plan { notebook_style }
import ./game { Game }
import ./ledger
import ./shelf { Address }

pub data Line { address: Address, steps: Size, notebooks: Text, best: Size? }

pub data Book { lines: List<Line> = [], selected: Size = 0 }

// The columns that it takes to line the houses up.
const columns_to_align = 48

pub fn Line.new(address: Address, kept: Game) -> Line {
  Line {
    address,
    steps: kept.trail.size,
    notebooks: ledger.notebook_marks(kept.house),
    best: kept.best?.size,
  }
}

pub fn Book.selected_house(self) -> Address? { @lines.get(@selected)?.address }

pub fn show(edit book: Book) {
  if book.lines.is_empty() {
    ui.text("The book is empty. A house is kept from your first step in it.")
    return
  }

  ui.with_size((columns, _) => {
    book.selected = ui.list("houses", book.lines.size, book.selected, at => {
      ui.styled_text(runs(book.lines[at], is_aligned: columns >= columns_to_align))
    })
  })

  if ui.is_pressed(:char('k')) and book.selected > 0 { book.selected -= 1 }
  if ui.is_pressed(:char('j')) and book.selected + 1 < book.lines.size { book.selected += 1 }
}

fn runs(line: Line, is_aligned: Bool) -> List<Run> {
  [
    Run { text: cell(line.address.title(), 14, is_aligned) },
    Run { text: cell("step {line.steps}", 11, is_aligned) },
    Run { text: cell(line.notebooks, 6, is_aligned), style: notebook_style },
    Run { text: if line.best is some(best) { "best {best}" } else { "" } },
  ]
}

fn cell(text: Str, columns: Size, is_aligned: Bool) -> Text {
  if is_aligned { "{text.pad_end(columns)} " } else { "{text} " }
}
