import extra/term_ui as ui
import ./samples { far_shaft_house, small_house }

fn map_after(sides: [Side], frame_size: (Int, Int) = (33, 15)) -> Text {
  var game = Game(small_house()), frame = Frame.new(frame_size)
  for side in sides { game.walk(side) }
  draw(edit frame, game)
  frame.text()
}

test "the map shows doors, dials, notebooks, the ways on and the rooms not yet seen" {
  expect map_after([]).lines()[5..] == [
    "· · · · · ·╭─────────╮",
    "  Kitchen  ┴  Stair  │",
    "·         ·          │",
    "           ┬ ○○○     │",
    "· · · · · ·╰─────────╯",
    "╭──┤   ├──╮╭──┤ × ├──╮· · · · · ·",
    "┴ Library ┴┴  Study  ┴   Vault",
    "     ■     ←    @    ×·         ·",
    "┬ ●●○     ┬┬ ○○○     ┬",
    "╰──┤   ├──╯╰──┤ × ├──╯· · · · · ·",
  ]
}

test "a room that turned out of sight is drawn as it was" {
  var game = Game(far_shaft_house()), frame = Frame.new((55, 15))
  game.walk(:east)
  draw(edit frame, game)
  expect game.house.has_door(1, :north) and frame.text().contains("┴  Stair  │")
}

test "a rumble lights up every room that sounds like it" {
  var game = Game(far_shaft_house()), frame = Frame.new((55, 15))
  game.walk(:east)
  draw(edit frame, game, 1)
  lit = ui.highlighted_text(frame)
  expect lit.contains("Stair") and lit.contains("Vault") and not lit.contains("Kitchen")
}

test "a small window follows the player" {
  expect map_after([:west], (11, 5)).lines() == [
    "╭──┤ ↑ ├──╮",
    "┴ Library ┴",
    "×    @    →",
    "┬ ●●○     ┬",
    "╰──┤ × ├──╯",
  ]
}
