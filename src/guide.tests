import ./builder { Plan }
import ./game { Game }
import ./model { Model, World }
import ./samples { small_house, small_tour }

test "a tip starts a shortest way" { expect tip(small_house(), [], []) == :go(:west, 4) }

test "a house that can't be finished is a dead end" {
  expect tip(small_house(has_notebook_in_vault: true), [], []) == :dead_end
}

test "past its limit, the guide falls back on the tour" {
  var house = small_house()
  var trail: List<Step> = [house.step(:west)]
  expect tip(house, trail, small_tour, 1) == :go(:north, 3)
  trail.push(house.step(:east))
  expect tip(house, trail, small_tour, 1) == :off_tour
}

type Wander = List<Side> where it.size <= 40

test "following the tips wins from anywhere" (plan: Plan, number: u16, wander: Wander, limit: u8) {
  puzzle = builder.build(plan, number)
  var game = Game(puzzle.start)
  for side in wander { game.walk(side) }
  for _ in 0..400 {
    if game.house.is_won() { break }
    match tip(game.house, game.trail, puzzle.tour, limit) {
      :go(side, _) => game.walk(side)
      :dead_end | :off_tour => game.wind_back()
    }
  }

  expect game.house.is_won()
}

type Snapshot = (Size, List<(Int, Bool)>)

fn snapshot(world: World) -> Snapshot {
  (world.player, world.rooms.map(each => (each.quarters, each.has_notebook)))
}

// Returns the fewest steps that reach the attic in the model, or none if no steps do.
fn fewest_steps(start: World) -> Size? {
  var worlds: List<World> = [start], seen = Set.of([snapshot(start)]), steps: Size = 0
  while not worlds.is_empty() {
    if worlds.any(world => world.is_won()) { return steps }
    var further = List<World>()
    for world in worlds {
      for side in Side.all {
        if not world.can_walk(side) { continue }
        var next = copy world
        _ = next.walk(side)
        if not seen.has(snapshot(next)) {
          seen.add(snapshot(next))
          further.push(next)
        }
      }
    }

    worlds = further
    steps += 1
  }

  none
}

// Expects that a search's tip starts a shortest way and counts it, or rightly says there's none.
fn expect_true(found: Tip, world: World) {
  fewest = fewest_steps(world)
  if found is :go(side, steps) {
    expect fewest == steps and world.can_walk(side)
    var next = copy world
    _ = next.walk(side)
    expect fewest_steps(next) == steps - 1
  } else {
    expect found is :dead_end and fewest is none
  }
}

// A cottage has thousands of positions, so this asks in every 50th.
test "tips are true all over a cottage" {
  set_time_limit(120s)
  start = builder.build(:cottage, each(0..10)).start
  var waiting: List<(House, World)> = [(start, World(start))], seen = Set<Snapshot>()
  while waiting.pop() is some((house, world)) {
    if world.is_won() or seen.has(snapshot(world)) { continue }
    if seen.size % 50 == 0 { expect_true(tip(house, [], []), world) }
    seen.add(snapshot(world))
    for side in Side.all {
      if not world.can_walk(side) { continue }
      var next_house = copy house, next_world = copy world
      _ = next_house.step(side)
      _ = next_world.walk(side)
      waiting.push((next_house, next_world))
    }
  }
}

// This is rare. A search that ignored the notebooks would take 49 steps from here.
test "a shortest way may come back to the same dials with another notebook" {
  var house = builder.build(:cottage, 283).start
  var world = World(house)
  for side in [Side.south, :north, :south] {
    _ = house.step(side)
    _ = world.walk(side)
  }

  expect tip(house, [], []) is :go(_, 45)
  expect_true(tip(house, [], []), world)
}

// The low limit keeps the model's search short, and makes the guide give up often.
test "tips are true all through a wander" (plan: Plan, seed: u16) {
  set_time_limit(120s)
  puzzle = builder.build(plan, seed)
  var game = Game(puzzle.start), plain = Model(puzzle.start)
  for move in model.wander(puzzle, seed) {
    model.play(edit game, move)
    plain.play(move)
    if game.news is not :walked(_, _) or game.house.is_won() { continue }
    if search(game.house, 60) is some(found) {
      expect_true(found, plain.world)
    } else if tip(game.house, game.trail, puzzle.tour, 60) is :go(side, steps) {
      rest = puzzle.tour.last_items(steps)
      var world = copy plain.world
      for next in rest { _ = world.walk(next) }
      expect rest.size == steps and rest[0] == side and world.is_won()
    }
  }
}
