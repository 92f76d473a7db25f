// What the screen shows, and what each key does.
import extra/term_ui as ui
import extra/tui { Key }
import ./floor_plan
import ./game { Game }
import ./room { Side }

table keys_for(side: Side) -> [Key; 2] {
  :north => [:up, :char('k')]
  :east  => [:right, :char('l')]
  :south => [:down, :char('j')]
  :west  => [:left, :char('h')]
}

pub fn show(edit game: Game) {
  ui.canvas((edit frame) => floor_plan.draw(edit frame, game))
  for side in Side.all {
    for key in keys_for(side) {
      if ui.is_pressed(key) { game.walk(side) }
    }
  }

  if ui.is_pressed(:char('u'), help: "wind back") { game.wind_back() }
  if ui.is_pressed(:char('r'), help: "restart") { game.restart() }
  if ui.is_pressed(:char('q'), help: "quit") { ui.quit() }
  ui.key_help()
}
