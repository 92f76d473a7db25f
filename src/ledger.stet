// The column beside the map: the player's progress, and what they know of the shafts.
import extra/term_ui as ui
import extra/tui { Run, Style }
import ./builder { Puzzle }
import ./floor_plan { faded_style, link_style, notebook_style, suspect_style }
import ./game { Game }
import ./house { House }
import ./wrapping { row_count }

// A line has either a style, or a reading after its text that has one.
data Line { text: Text, style: Style = Style {}, reading: Run? = none }

pub fn show(puzzle: Puzzle, game: Game) {
  for line in head(puzzle, game) { show_line(line) }
  ui.with_size((columns, rows) => {
    lines = fitted_lines(game, columns, rows)
    if lines.is_empty() {
      ui.text("None heard yet. Leave a room at ●●● and listen.", style: faded_style)
    }

    for line in lines { show_line(line) }
  })
}

fn show_line(line: Line) {
  if line.reading is some(reading) {
    ui.styled_text([Run { text: line.text }, reading])
  } else {
    ui.text(line.text, style: line.style)
  }
}

// Returns the rows that it takes to list every shaft, with the suspects named or counted.
pub fn min_rows(puzzle: Puzzle, game: Game, columns: Size) -> Size {
  (named, counted) = (shaft_lines(game), shaft_lines(game, names_suspects: false))
  height(head(puzzle, game), columns) + min(height(named, columns), height(counted, columns))
}

fn height(lines: [Line], columns: Size) -> Size {
  lines.sum(line => row_count("{line.text}{line.reading?.text else ""}", columns))
}

const heading_style = Style { bold: true }

// Returns all that's above the list of shafts.
fn head(puzzle: Puzzle, game: Game) -> List<Line> {
  var lines: List<Line> = [
    Line { text: "The Odometer House", style: heading_style },
    Line { text: "{puzzle.plan.name} no. {puzzle.number}", style: faded_style },
    counter("Steps      ", game.trail.size),
  ]
  if game.best is some(best) { lines.push(counter("Best       ", best.size)) }
  if not game.ahead.is_empty() { lines.push(counter("Ahead      ", game.ahead.size)) }
  marks = Run { text: notebook_marks(game.house), style: notebook_style }
  lines.append([
    Line { text: "Notebooks  ", reading: marks },
    Line { text: " " },
    Line { text: "Shafts", style: heading_style },
  ])

  lines
}

fn counter(title: Str, steps: Size) -> Line {
  Line { text: title, reading: Run { text: steps.zero_pad(5), style: Style { reverse: true } } }
}

pub fn notebook_marks(house: House) -> Text {
  left = house.notebooks_left()
  "■".repeat(house.notebook_count() - left) + "□".repeat(left)
}

// If there's no room to name the suspects they're counted, so that no shaft drops off the end.
fn fitted_lines(game: Game, columns: Size, rows: Size) -> List<Line> {
  lines = shaft_lines(game)
  if height(lines, columns) <= rows { lines } else { shaft_lines(game, names_suspects: false) }
}

// Everything is sorted by name, since the rooms' own order would give the shafts away.
fn shaft_lines(game: Game, names_suspects: Bool = true) -> List<Line> {
  house = game.house
  var lines = List<Line>()
  for source, lead in game.chart.leads {
    :suspects(rooms) = lead else continue
    if rooms is [only] {
      lines.push(Line { text: "{house.title(source)} → {house.title(only)}", style: link_style })
    } else {
      names = rooms.map(index => "{house.rooms[index].name.short()}?").sorted()
      suspects = if names_suspects { names.join(" ") } else { "{names.size} suspects" }
      lines.push(Line { text: "{house.title(source)} → {suspects}", style: suspect_style })
    }
  }

  lines.sorted_by(line => line.text[..])
}
