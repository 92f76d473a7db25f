// What the screen shows, and what each key does.
import extra/term_ui as ui
import extra/tui { Key }
import ./floor_plan
import ./game { Game }
import ./ledger
import ./room { Side }
import ./story

table keys_for(side: Side) -> [Key; 2] {
  :north => [:up, :char('k')]
  :east  => [:right, :char('l')]
  :south => [:down, :char('j')]
  :west  => [:left, :char('h')]
}

pub fn show(edit game: Game) {
  (columns, rows) = floor_plan.size(game.house)
  ui.row(height: :at_most(rows), gap: 1, () => {
    ui.canvas(width: :at_most(columns), height: :at_most(rows), (edit frame) => {
      floor_plan.draw(edit frame, game)
    })

    ui.column(width: :fill, () => ledger.show(game))
  })

  ui.text(story.narration(game))
  ui.spacer()

  for side in Side.all {
    for key in keys_for(side) {
      if ui.is_pressed(key) { game.walk(side) }
    }
  }

  if ui.is_pressed(:char('u'), help: "wind back") { game.wind_back() }
  if ui.is_pressed(:char('r'), help: "restart") { game.restart() }
  if ui.is_pressed(:char('q'), help: "quit") { ui.quit() }
  ui.key_help()
}
