import ./builder { Plan }
import ./model { Model }
import ./samples { far_shaft_house, small_house }

test "shafts are listed by name, with their suspects" {
  var game = Game(small_house())
  for side in samples.small_tour { game.walk(side) }
  expect shaft_lines(game).map(line => line.text) == ["Kitchen → Library", "Library → Stair"]

  game = Game(far_shaft_house())
  game.walk(:east)
  expect shaft_lines(game).map(line => line.text) == ["Kitchen → Sta? Vau?"]
}

test "suspects are counted when there's no room to name them" {
  var game = Game(far_shaft_house())
  game.walk(:east)
  expect fitted_lines(game, 12, 2).map(line => line.text) == ["Kitchen → Sta? Vau?"]
  expect fitted_lines(game, 12, 1).map(line => line.text) == ["Kitchen → 2 suspects"]
}

test "the ledger agrees with the model all through a wander" (plan: Plan, seed: u16) {
  puzzle = builder.build(plan, seed)
  var game = Game(puzzle.start), plain = Model(puzzle.start)
  for move in model.wander(puzzle, seed) {
    model.play(edit game, move)
    plain.play(move)
    var expected = List<Text>()
    for source, each in plain.world.rooms {
      suspects = plain.suspects(source) else continue
      titles = suspects.map(index => plain.world.rooms[index].title).sorted()
      listed = if titles is [only] { only } else { titles.map(title => "{title[..3]}?").join(" ") }
      expected.push("{each.title} → {listed}")
    }

    expect shaft_lines(game).map(line => line.text) == expected.sorted()
  }
}
