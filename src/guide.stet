// Tips for a player who is lost. The guide knows the house as it really is.
import ./house { House, Step }
import ./room { Side }

pub type Tip =
  // This way finishes the house in that many steps.
  | go(Side, steps: Size)
  // No steps at all lead from here to the attic.
  | dead_end
  // The search gave up, and the player has left the inventor's tour.
  | off_tour

// A search of this many positions takes well under a second.
pub const search_limit = 100_000

// Following every tip reaches the attic: winding back leads to the tour, and once a search has
// found a way, the search from its next step is a part of that one.
pub fn tip(house: House, trail: [Step], tour: [Side], limit: Size = search_limit) -> Tip {
  require not house.is_won()

  if search(house, limit) is some(found) { return found }
  walked = trail.map(step => step.side)
  if walked.size < tour.size and walked == tour[..walked.size] {
    :go(tour[walked.size], tour.size - walked.size)
  } else {
    :off_tour
  }
}

// Where the search has got to along one way, which began with the step `first`.
type Branch { house: House, first: Side?, steps: Size }

// Looks for a shortest way to the attic, and returns none if it reaches the limit first.
fn search(start: House, limit: Size) -> Tip? {
  var branches = Deque<Branch>(), seen = Set.of([position(start)])
  branches.push_back(Branch { house: start, first: none, steps: 0 })
  while branches.pop_front() is some(branch) {
    for side in Side.all {
      if branch.house.way(side) is :shut(_) { continue }
      var house = copy branch.house
      _ = house.step(side) catch _ { panic("an open way can be walked") }
      first = branch.first else side
      if house.is_won() { return :go(first, branch.steps + 1) }

      key = position(house)
      if seen.has(key) { continue }
      if seen.size >= limit { return none }
      seen.add(key)
      branches.push_back(Branch { house, first, steps: branch.steps + 1 })
    }
  }

  :dead_end
}

// Packs all that a walk can change into one number, which has space for up to 19 rooms.
fn position(house: House) -> Int {
  claim result == packed_rooms(house, house.rooms.size)

  var packed: Int = house.player
  for index in 0..house.rooms.size {
    packed = packed * 8 + house.dial(index) * 2 + if house.holds_notebook(index) { 1 } else { 0 }
  }

  packed
}

spec fn packed_rooms(house: House, count: Int) -> Int {
  if count <= 0 or count > house.rooms.size { return house.player }
  notebook = if house.holds_notebook(count - 1) { 1 } else { 0 }
  packed_rooms(house, count - 1) * 8 + house.dial(count - 1) * 2 + notebook
}

spec fn are_alike(a: House, b: House, count: Int) -> Bool {
  0 <= count <= min(a.rooms.size, b.rooms.size) and a.player == b.player and every i in 0..count {
    a.dial(i) == b.dial(i) and a.holds_notebook(i) == b.holds_notebook(i)
  }
}

// Two positions only pack into the same number if the player, every dial and every notebook are the
// same.
pub proof fn positions_are_told_apart(a: House, b: House) {
  require a.rooms.size == b.rooms.size

  claim if position(a) == position(b) { are_alike(a, b, a.rooms.size) }

  packing_loses_nothing(a, b, a.rooms.size)
}

proof fn packing_loses_nothing(a: House, b: House, count: Int) {
  require 0 <= count <= a.rooms.size and a.rooms.size == b.rooms.size

  claim if packed_rooms(a, count) == packed_rooms(b, count) { are_alike(a, b, count) }

  if count > 0 { packing_loses_nothing(a, b, count - 1) }
}
