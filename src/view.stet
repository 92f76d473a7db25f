// What the screen shows, and what each key does.
import extra/term_ui as ui
import ./odometer { Odometer }

pub fn show(edit gears: Odometer) {
  ui.panel("The Odometer House", height: :fill, () => {
    ui.label("Dials: {gears.wheels.map(wheel => wheel.dial())}")
  })

  if ui.is_pressed(:char(' '), help: "turn") { _ = gears.turn(0, 1) }
  if ui.is_pressed(:char('q'), help: "quit") { ui.quit() }
  ui.key_help()
}
