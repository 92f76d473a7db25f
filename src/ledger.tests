import ./samples { far_shaft_house, small_house }

test "shafts are listed by name, with their suspects" {
  var game = Game(small_house())
  for side in samples.small_tour { game.walk(side) }
  expect shaft_lines(game).map(line => line.text) == ["Kitchen → Library", "Library → Stair"]

  game = Game(far_shaft_house())
  game.walk(:east)
  expect shaft_lines(game).map(line => line.text) == ["Kitchen → Sta? Vau?"]
}
