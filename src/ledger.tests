import ./builder { Plan }
import ./model { Model }
import ./samples { far_shaft_house, small_house }
import ./sittings { Window, toured, unkept }

test "shafts are listed by name, with their suspects" {
  var game = Game(small_house())
  for side in samples.small_tour { game.walk(side) }
  expect shaft_lines(game).map(line => line.text) == ["Kitchen → Library", "Library → Stair"]

  game = Game(far_shaft_house())
  game.walk(:east)
  expect shaft_lines(game).map(line => line.text) == ["Kitchen → Sta? Vau?"]
}

test "suspects are counted when there's no room to name them" {
  var game = Game(far_shaft_house())
  game.walk(:east)
  expect fitted_lines(game, 12, 2).map(line => line.text) == ["Kitchen → Sta? Vau?"]
  expect fitted_lines(game, 12, 1).map(line => line.text) == ["Kitchen → 2 suspects"]
}

test "the ledger agrees with the model all through a wander" (plan: Plan, seed: u16) {
  puzzle = builder.build(plan, seed)
  var game = Game(puzzle.start), plain = Model(puzzle.start)
  for move in model.wander(puzzle, seed) {
    model.play(edit game, move)
    plain.play(move)
    var expected = List<Text>()
    for source, each in plain.world.rooms {
      suspects = plain.suspects(source) else continue
      titles = suspects.map(index => plain.world.rooms[index].title).sorted()
      listed = if titles is [only] { only } else { titles.map(title => "{title[..3]}?").join(" ") }
      expected.push("{each.title} → {listed}")
    }

    expect shaft_lines(game).map(line => line.text) == expected.sorted()
  }
}

test "the ledger counts the steps and the notebooks, and lists the shafts" {
  expect unkept(:folly, 1).screen.contains("Notebooks  □□□□□")
  window = Window(toured(:folly, 1))
  expect window.screen.contains("Steps      00044") and window.screen.contains("Notebooks  ■■■■■")
  window.expect_listed([
    "Chapel → Library",
    "Forge → Workshop",
    "Orrery → Cha? Dar? Gal?",
    "Hot? Pan? Vau?",
  ])
}

test "the ledger has the best under the steps, once there is one" {
  expect not unkept(:cottage, 1, "lkjhlhhkl").screen.contains("Best")

  first = "lkjhlhhklk"
  lines = unkept(:cottage, 1, first).screen.lines().map(line => "{line}")
  expect lines[2].ends_with("Steps      00010") and lines[3].ends_with("Best       00010")
  unkept(:cottage, 1, "{first}u").expect_listed(["Best       00010"])
  unkept(:cottage, 1, "{first}ry").expect_listed(["Best       00010"])
  unkept(:cottage, 1, "{first}rylhlhhklk").expect_listed(["Best       00008"])
  unkept(:cottage, 1, "{first}rylhlhhklkrylkjhlkjkjhhklk")
    .expect_listed(["Steps      00014", "Best       00008"])
}

test "the ledger counts the steps ahead just above the notebooks, while there are any" {
  expect not unkept(:villa, 13, each("", "kll", "klluull")).screen.contains("Ahead")

  lines = unkept(:villa, 13, "klluu").screen.lines().map(line => "{line}")
  expect lines[2].ends_with("Steps      00001") and lines[3].ends_with("Ahead      00002")
  expect lines[4].contains("Notebooks")
}

test "a suspect that another room is known to drive is struck off" {
  window = unkept(:folly, 149, "kjkh")
  window.expect_listed(["Orrery → Workshop", "Vault → Library"])
  expect window.shows("So the Orrery drives the Workshop!")
  expect not window.screen.replace("? help", "").contains("?")
}

test "a suspect that would close a loop is struck off" {
  unkept(:cottage, 8, "hkhlh").expect_listed(["Ballroom → Stair", "Study → Ballroom"])
  unkept(:villa, 70, "kljkh")
    .expect_listed(["Gallery → Vault", "Hothouse → Stair", "Vault → Hothouse"])
}

test "a new link strikes a suspect off an older list" {
  unkept(:manor, 141, "jkj").expect_listed(["Pantry → Cha? For? Nur? Orr? Vau?"])
  unkept(:manor, 141, "jkjk").expect_listed(["Kitchen → Orrery", "Pantry → Cha? For? Nur? Vau?"])
}

test "winding back into a suspect settles it" {
  unkept(:villa, 13, "klluu").expect_listed(["Vault → Lib? Orr? Wor?"])
  window = unkept(:villa, 13, "klluuu")
  expect window.room_name() == "Workshop"
  window.expect_listed(["Vault → Workshop"])
  expect window.shows("So the Vault drives the Workshop!")
}
