// The column beside the map: the player's progress, and what they know of the shafts.
import extra/term_ui as ui
import extra/tui { Run, Style }
import ./floor_plan { faded_style, link_style, notebook_style, suspect_style }
import ./game { Game }
import ./house { House }

// The steps, the notebooks, a blank line and the list's heading.
const fixed_rows = 4

pub fn show(game: Game) {
  counter("Steps      ", game.trail.size)
  if game.best is some(best) { counter("Best       ", best.size) }
  if not game.ahead.is_empty() { counter("Ahead      ", game.ahead.size) }
  ui.styled_text([
    Run { text: "Notebooks  " },
    Run { text: notebook_marks(game.house), style: notebook_style },
  ])

  ui.label("")
  ui.label("Shafts", style: Style { bold: true })
  ui.with_size((columns, rows) => {
    lines = fitted_lines(game, columns, rows)
    if lines.is_empty() {
      ui.text("None heard yet. Leave a room at ●●● and listen.", style: faded_style)
    }

    for line in lines { ui.text(line.text, style: line.style) }
  })
}

fn counter(title: Str, steps: Size) {
  ui.styled_text([
    Run { text: title },
    Run { text: steps.zero_pad(5), style: Style { reverse: true } },
  ])
}

pub fn notebook_marks(house: House) -> Text {
  left = house.notebooks_left()
  "■".repeat(house.notebook_count() - left) + "□".repeat(left)
}

// If there's no room to name the suspects they're counted, so that no shaft drops off the end.
fn fitted_lines(game: Game, columns: Size, rows: Size) -> List<Run> {
  lines = shaft_lines(game)
  if row_count(lines, columns) <= rows { lines } else { shaft_lines(game, names_suspects: false) }
}

// Returns the rows that it takes to list every shaft, with the suspects named or counted.
pub fn min_rows(game: Game, columns: Size) -> Size {
  (named, counted) = (shaft_lines(game), shaft_lines(game, names_suspects: false))
  best_rows = if game.best is none { 0 } else { 1 }
  ahead_rows = if game.ahead.is_empty() { 0 } else { 1 }
  fixed_rows + best_rows + ahead_rows + min(row_count(named, columns), row_count(counted, columns))
}

fn row_count(lines: [Run], columns: Size) -> Size {
  lines.sum(line => tui.wrap([line], columns).size)
}

// Everything is sorted by name, since the rooms' own order would give the shafts away.
fn shaft_lines(game: Game, names_suspects: Bool = true) -> List<Run> {
  house = game.house
  var lines = List<Run>()
  for source, lead in game.chart.leads {
    :suspects(rooms) = lead else continue
    if rooms is [only] {
      lines.push(Run { text: "{house.title(source)} → {house.title(only)}", style: link_style })
    } else {
      names = rooms.map(index => "{house.rooms[index].name.short()}?").sorted()
      suspects = if names_suspects { names.join(" ") } else { "{names.size} suspects" }
      lines.push(Run { text: "{house.title(source)} → {suspects}", style: suspect_style })
    }
  }

  lines.sorted_by(line => line.text[..])
}
