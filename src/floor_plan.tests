import extra/term_ui as ui
import ./builder { Plan }
import ./model { Model }
import ./samples { far_shaft_house, small_house }

fn map_after(sides: [Side], frame_size: (Int, Int) = (33, 15)) -> Text {
  var game = Game(small_house()), frame = Frame.new(frame_size)
  for side in sides { game.walk(side) }
  draw(edit frame, game)
  frame.text()
}

test "the map shows doors, dials, notebooks, the ways on and the rooms not yet seen" {
  expect map_after([]).lines()[5..] == [
    "· · · · · ·╭─────────╮",
    "  Kitchen  ┴  Stair  │",
    "·         ·          │",
    "           ┬ ○○○     │",
    "· · · · · ·╰─────────╯",
    "╭──┤   ├──╮╭──┤ × ├──╮· · · · · ·",
    "┴ Library ┴┴  Study  ┴   Vault",
    "     ■     ←    @    ×·         ·",
    "┬ ●●○     ┬┬ ○○○     ┬",
    "╰──┤   ├──╯╰──┤ × ├──╯· · · · · ·",
  ]
}

test "a room that turned out of sight is drawn as it was" {
  var game = Game(far_shaft_house()), frame = Frame.new((55, 15))
  game.walk(:east)
  draw(edit frame, game)
  expect game.house.has_door(1, :north) and frame.text().contains("┴  Stair  │")
}

test "a rumble lights up every room that sounds like it" {
  var game = Game(far_shaft_house()), frame = Frame.new((55, 15))
  game.walk(:east)
  draw(edit frame, game, 1)
  lit = ui.highlighted_text(frame)
  expect lit.contains("Stair") and lit.contains("Vault") and not lit.contains("Kitchen")
}

test "the map follows the player in a small window" {
  expect map_after([:west], (11, 5)).lines() == [
    "╭──┤ ↑ ├──╮",
    "┴ Library ┴",
    "×    @    →",
    "┬ ●●○     ┬",
    "╰──┤ × ├──╯",
  ]
}

// Paints the map that the model calls for, with none of the game's drawing of rooms.
fn expected_map(plain: Model, frame_size: (Int, Int), rumbling: Size?) -> Frame {
  var map = Frame.new(frame_size)
  draw_roof(edit map)
  suspects = List.filled_by(plain.world.rooms.size, source => plain.suspects(source) else [])
  for index, each in plain.world.rooms {
    (x, y) = (each.place.0 * 11, each.place.1 * 5)
    style = expected_style(plain, index, rumbling)
    for row, line in expected_walls(plain, index) { map.put(x, y + row, line, style) }
    map.put(x + (11 - each.title.size) / 2, y + 1, each.title, style)
    if plain.last_seen[index] is not none and each.has_notebook {
      map.put(x + 5, y + 2, "■", notebook_style)
    }

    if suspects.any(rooms => rooms.size > 1 and rooms.has(index)) {
      map.put(x + 7, y + 2, "?", suspect_style)
    }

    if plain.silent.has(index) { map.put(x + 6, y + 3, "→×", faded_style) }
    if suspects[index].size > 1 { map.put(x + 6, y + 3, "→?", suspect_style) }
    if suspects[index] is [only] {
      map.put(x + 6, y + 3, "→{plain.world.rooms[only].title[..3]}", link_style)
    }
  }

  here = plain.world.rooms[plain.world.player]
  (left, top) = (here.place.0 * 11, here.place.1 * 5)
  map.put(left + 5, top + 2, "@", player_style)
  for heading, (x, y, mark) in [(5, 0, "↑"), (10, 2, "→"), (5, 4, "↓"), (0, 2, "←")] {
    if plain.world.can_walk(Side.all[heading]) {
      map.put(left + x, top + y, mark, open_style)
    } else if here.doors[heading] and not plain.world.is_won() {
      map.put(left + x, top + y, "×", shut_style)
    }
  }

  map
}

fn expected_walls(plain: Model, index: Size) -> List<Text> {
  shown = plain.shown(index) else return unseen_walls.map(line => "{line}")
  [north, east, south, west] = shown.doors else panic("a room has four sides")
  left = if west { ["┴", " ", "┬"] } else { ["│"; 3] }
  right = if east { ["┴", " ", "┬"] } else { ["│"; 3] }
  dial = if shown.title == "Attic" { "   " } else { ["○○○", "●○○", "●●○", "●●●"][shown.quarters] }
  [
    if north { "╭──┤   ├──╮" } else { "╭─────────╮" },
    "{left[0]}         {right[0]}",
    "{left[1]}         {right[1]}",
    "{left[2]} {dial}     {right[2]}",
    if south { "╰──┤   ├──╯" } else { "╰─────────╯" },
  ]
}

fn expected_style(plain: Model, index: Size, rumbling: Size?) -> Style {
  world = plain.world
  if rumbling is some(turned) {
    sounds_alike = world.sound(index, world.player) == world.sound(turned, world.player)
    if index == turned or (sounds_alike and not plain.is_traced(turned)) { return rumble_style }
  }

  if index == world.player { return player_style }
  if plain.last_seen[index] is not none and plain.is_traced(index) { return link_style }
  if world.is_in_sight(index) { Style {} } else { faded_style }
}

fn expect_drawn_as_modeled(game: Game, plain: Model, rumbling: Size? = none) {
  var frame = Frame.new(size(game.house))
  draw(edit frame, game, rumbling)
  expected = expected_map(plain, size(game.house), rumbling)
  expect frame.text() == expected.text()
  expect frame.runs() == expected.runs()
}

test "every cell and color of the map agrees with the model in a wander" (plan: Plan, seed: u16) {
  set_time_limit(120s)
  puzzle = builder.build(plan, seed)
  var game = Game(puzzle.start), plain = Model(puzzle.start)
  for move in model.wander(puzzle, seed) {
    model.play(edit game, move)
    plain.play(move)
    if game.news is :refused(_, _) { continue }
    expect_drawn_as_modeled(game, plain)
    if game.news is :walked(step, _) {
      for turned in step.from + 1..=step.last_turned {
        expect_drawn_as_modeled(game, plain, turned)
      }
    }
  }
}

test "the attic is in sight through two doors that meet, even while it's locked" {
  house = small_house(has_notebook_in_vault: true)
  var game = Game(house), plain = Model(house)
  for side in samples.small_tour {
    game.walk(side)
    plain.play(:walk(side))
  }

  expect game.news is :refused(_, :locked)
  expect_drawn_as_modeled(game, plain)
}
