// What's kept of a game, and how the player comes back to it.
part of game

// All that's kept of a game. The house as it now stands follows from the trail.
pub data Visit {
  trail: List<Side>,
  chart: Chart,
  notebooks_found: Set<Size>,
  best: List<Side>?,
  ahead: List<Side> = [],
}

pub fn Game.visit(self) -> Visit {
  Visit {
    trail: @sides_walked(),
    chart: @chart,
    notebooks_found: @notebooks_found,
    best: @best,
    ahead: @ahead,
  }
}

// Takes up a visit again, or returns none if it doesn't fit this house.
pub fn resume(start: House, take visit: Visit) -> Game? {
  // The player knows no more and no less than was kept.
  claim if result is some(game) { game.visit() == old visit }
  claim if result is some(game) and game.best is some(best) { start.is_won_by(best) }

  // The trail and the steps ahead are one walk, and the player stands where the trail ends.
  sides = visit.trail + visit.ahead.reversed()
  var furthest = copy start, house = copy start, trail = List<Step>()
  spec var legs: [Leg] = []
  for at, side in sides {
    invariant is_walk(legs) and legs.size == at and passes_through(legs, at, furthest)
    invariant every i in 0..at { legs[i].step.side == sides[i] }
    invariant trail.size == min(at, visit.trail.size)
    invariant if at >= visit.trail.size { passes_through(legs, trail.size, house) }
    invariant every i in 0..trail.size { trail[i] == legs[i].step }
    invariant if at == visit.trail.size { house == furthest }

    if furthest.is_won() { return none }
    spec before = furthest
    step = furthest.step(side) catch _ { return none }
    spec legs += [Leg { before, step, after: furthest }]
    if at < visit.trail.size { trail.push(step) }
    if at + 1 == visit.trail.size { house = furthest }
  }

  if not visit.chart.fits(house) or not are_notebooks_of(visit.notebooks_found, furthest) {
    return none
  }

  if visit.best is some(best) and not start.is_won_by(best) { return none }
  Game {
    house,
    chart: visit.chart,
    trail,
    ahead: visit.ahead,
    notebooks_found: visit.notebooks_found,
    best: visit.best,
    news: :returned,
    route: Route { legs: proof_only(legs) },
  }
}

// Returns whether these rooms all have notebooks, and include each one that the player holds.
fn are_notebooks_of(found: Set<Size>, house: House) -> Bool {
  (found.all(index => index < house.rooms.size and house.rooms[index].has_notebook))
    and every index in 0..house.rooms.size {
      found.has(index) or not house.rooms[index].has_notebook or house.holds_notebook(index)
    }
}

pub fn Game.come_back(edit self) { @news = :returned }

// The other game is one in the same house, from another window.
pub fn Game.take_best_of(edit self, other: Game) {
  claim identical(self, Game { ..old self, best: @best })
  claim @best == old @best or @best == other.best
  claim if other.best is some(theirs) { @best is some(best) and best.size <= theirs.size }

  if other.best is some(walk) { @best = shorter(@best, walk) }
}
