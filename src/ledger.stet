// The column beside the map: the player's progress, and what they know of the shafts.
import extra/term_ui as ui
import extra/tui { Run, Style }
import ./floor_plan { faded_style, link_style, notebook_style, suspect_style }
import ./game { Game }

pub fn show(game: Game) {
  house = game.house
  left = house.notebooks_left()
  ui.styled_text([
    Run { text: "Steps      " },
    Run { text: game.trail.size.zero_pad(5), style: Style { reverse: true } },
  ])
  ui.styled_text([
    Run { text: "Notebooks  " },
    Run {
      text: "■".repeat(house.notebook_count() - left) + "□".repeat(left),
      style: notebook_style,
    },
  ])

  ui.label("")
  ui.label("Shafts", style: Style { bold: true })
  lines = shaft_lines(game)
  if lines.is_empty() {
    ui.text("None heard yet. Leave a room at ●●● and listen.", style: faded_style)
  }

  for line in lines { ui.text(line.text, style: line.style) }
}

// Everything is sorted by name, since the rooms' own order would give the shafts away.
fn shaft_lines(game: Game) -> List<Run> {
  house = game.house
  var lines = List<Run>()
  for source, lead in game.chart.leads {
    :suspects(rooms) = lead else continue
    if rooms is [only] {
      lines.push(Run { text: "{house.title(source)} → {house.title(only)}", style: link_style })
    } else {
      names = rooms.map(index => "{house.rooms[index].name.short()}?").sorted()
      lines.push(Run { text: "{house.title(source)} → {names.join(" ")}", style: suspect_style })
    }
  }

  lines.sorted_by(line => line.text[..])
}
