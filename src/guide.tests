import ./builder { Plan }
import ./game { Game }
import ./samples { small_house, small_tour }

test "a tip starts a shortest way" { expect tip(small_house(), [], []) == :go(:west, 4) }

test "a house that can't be finished is a dead end" {
  expect tip(small_house(has_notebook_in_vault: true), [], []) == :dead_end
}

test "past its limit, the guide falls back on the tour" {
  var house = small_house()
  var trail: List<Step> = [house.step(:west)]
  expect tip(house, trail, small_tour, 1) == :go(:north, 3)
  trail.push(house.step(:east))
  expect tip(house, trail, small_tour, 1) == :off_tour
}

type Wander = List<Side> where it.size <= 40

test "following the tips wins from anywhere" (plan: Plan, number: u16, wander: Wander, limit: u8) {
  puzzle = builder.build(plan, number)
  var game = Game(puzzle.start)
  for side in wander { game.walk(side) }
  for _ in 0..400 {
    if game.house.is_won() { break }
    match tip(game.house, game.trail, puzzle.tour, limit) {
      :go(side, _) => game.walk(side)
      :dead_end | :off_tour => game.wind_back()
    }
  }

  expect game.house.is_won()
}
