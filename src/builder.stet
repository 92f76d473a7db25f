// Builds a house around a tour that finishes it.
//
// The stair below the attic has one door. The only way up is to walk in from the west and have the
// stair turn a quarter on that very step, so the step has to start a ripple that reaches the stair.
// The builder starts at that moment, with every room of the ripple at three, and walks backward,
// cutting whatever doors its steps need. Where it stops is where the player begins.
import random { Rng }
import ./house { House }
import ./odometer { Dial, Odometer, Setting }
import ./room { Name, Place, Room, Side }

// `ripple` counts the shafts that lead to the stair, and `spare_shafts` the others. A hall has four
// doors, a nook has two and other rooms have three. `pacing` is the tour's steps before the stair.
pub table Plan | columns: Size | rows: Size | ripple: Size | spare_shafts: Size | notebooks: Size
    | halls: Size | nooks: Size | pacing: Size {
  cottage | 3 | 2 | 2 | 0 | 2 | 2 | 0 | 12
  villa   | 3 | 3 | 3 | 1 | 3 | 2 | 1 | 22
  manor   | 4 | 3 | 4 | 2 | 4 | 3 | 1 | 32
  folly   | 5 | 3 | 5 | 3 | 5 | 4 | 2 | 42
}

// The rooms of the ripple come first in a house, and then the stair.
pub fn Plan.stair(self) -> Size { @ripple }

pub type Puzzle {
  pub readonly plan: Plan,
  pub readonly number: Int,
  pub readonly start: House,
  pub readonly tour: List<Side>,
}
  claim @start.is_won_by(@tour)
  claim has_one_way_up(@start, @plan.stair())
  claim needs_setting_up(@start, @plan.stair())
  claim needs_pacing(@start)

// Returns whether the stair has one door and is the only room beside the attic, whether the room to
// its west is the first of the line of shafts that ends in it, and whether the player is
// downstairs.
fn has_one_way_up(house: House, stair: Size) -> Bool {
  if not 0 < stair < house.rooms.size { return false }
  landing = house.rooms[stair].place
  house.rooms[stair].name is :stair
    and house.rooms[stair].door_count() == 1
    and (every i in 0..=stair { house.has_shaft(i) == (i < stair) })
    and house.player != stair
    and not house.is_won()
    and every i in 0..house.rooms.size {
      place = house.rooms[i].place
      (place == landing) == (i == stair)
        and (place == landing.toward(:west)) == (i == 0)
        and if house.rooms[i].name is :attic {
          place == landing.toward(:north)
        } else {
          place.row >= landing.row
        }
    }
}

// Returns whether every room that the long ripple passes through still has to be paced up to three.
fn needs_setting_up(house: House, stair: Size) -> Bool {
  1 < stair < house.rooms.size and every i in 1..stair { house.dial(i) != 3 }
}

// Returns whether every way to the attic comes back to a room that the player has been in.
fn needs_pacing(house: House) -> Bool {
  if house.is_won() { return false }
  for side in Side.all {
    var next = copy house
    step = next.step(side) catch _ { continue }
    if not house.is_visited(step.to) and not needs_pacing(next) { return false }
  }

  true
}

// This is here for its claim: whatever steps are tried, the one before the step into the attic set
// off a ripple through every one of the stair's shafts.
pub fn only_the_long_ripple_wins(puzzle: Puzzle, sides: [Side]) -> Bool {
  claim result

  stair = puzzle.plan.stair()
  var house = copy puzzle.start, was_long_ripple = false
  for side in sides {
    invariant house.rooms == puzzle.start.rooms and not house.is_won()
    invariant not house.has_shaft(stair)
    invariant if house.player == stair and house.has_door(stair, :north) { was_long_ripple }

    step = house.step(side) catch _ { continue }
    if house.is_won() { return was_long_ripple }
    was_long_ripple = step.from == 0 and step.last_turned == stair
  }

  true
}

// A plan and a number always give the same house.
pub fn build(plan: Plan, number: Int) -> Puzzle {
  var rng = random.stream(number, Int(plan))
  loop {
    draft = draft_house(plan, edit rng) else continue
    start = draft.finish(plan, edit rng)
    if not needs_pacing(start) { continue }
    tour = draft.steps_back.reversed() + [Side.east, :north]
    if not start.is_won_by(tour) {
      panic("the house doesn't fit the tour that it was built around")
    }

    if not has_one_way_up(start, plan.stair()) or not needs_setting_up(start, plan.stair()) {
      panic("the house doesn't make the player set up the long ripple")
    }

    return Puzzle { plan, number, start, tour }
  }
}

// A house partway through the backward walk.
type Draft {
  rooms: List<Room>,
  odometer: Odometer,
  door_quotas: List<Size>,
  visits: List<Size>,
  walker: Size = 0,
  steps_back: List<Side> = [],
}

// Returns none if the walk was boxed in, missed a room, or left the player nothing to set up.
fn draft_house(plan: Plan, edit rng: Rng) -> Draft? {
  var draft = Draft.new(plan, edit rng)
  for _ in 0..plan.pacing { draft = try draft.random_step_back(plan, edit rng) }

  if draft.visits.has(0) { return none }
  for index in 1..plan.ripple {
    if draft.dial(index) == 3 { return none }
  }

  draft
}

// Returns the house as it stands just before the step onto the stair.
fn Draft.new(plan: Plan, edit rng: Rng) -> Draft {
  rooms = lay_out(plan, edit rng)
  attic = rooms.size - 1
  var draft = Draft {
    odometer: Odometer(List.filled_by(rooms.size, index => gearing(plan, index, edit rng))),
    door_quotas: door_quotas(plan, edit rng),
    visits: List.filled(rooms.size, Size(0)),
    rooms,
  }

  for index in [0, plan.stair(), attic] { draft.visits[index] = 1 }
  draft.cut_door(0, :east)
  draft.cut_door(plan.stair(), :west)
  draft.cut_door(attic, :south)
  draft
}

// Returns rooms with no doors yet. The first is west of the stair, and the last is the attic.
fn lay_out(plan: Plan, edit rng: Rng) -> List<Room> {
  stair = Place { column: rng.between(1, plan.columns - 1), row: 1 }
  var places = List<Place>()
  for row in 1..=plan.rows {
    for column in 0..plan.columns { places.push(Place { column, row }) }
  }

  places.retain(place => place != stair and place != stair.toward(:west))
  rng.shuffle(edit places)
  places.insert(0, stair.toward(:west))

  var names = Name.all.filter(name => name is not :attic | :stair)
  rng.shuffle(edit names)
  var rooms =
    List.filled_by(places.size, index => Room { name: names[index], place: places[index] })
  rooms.insert(plan.stair(), Room { name: :stair, place: stair })
  rooms.push(Room { name: :attic, place: stair.toward(:north) })
  rooms
}

// The spare shafts join the rooms after the stair in pairs.
fn gearing(plan: Plan, index: Int, edit rng: Rng) -> Setting {
  if index < plan.stair() { return Setting { dial: 3, has_shaft: true } }
  spare = index - plan.stair() - 1
  Setting { dial: rng.below(4), has_shaft: 0 <= spare < 2 * plan.spare_shafts and spare % 2 == 0 }
}

fn door_quotas(plan: Plan, edit rng: Rng) -> List<Size> {
  var quotas = List.filled(plan.halls, Size(4)) + List.filled(plan.nooks, Size(2))
  quotas.grow_to(plan.columns * plan.rows - 1, 3)
  rng.shuffle(edit quotas)
  quotas.insert(plan.stair(), 1)
  quotas.push(1)
  quotas
}

fn Draft.dial(self, index: Size) -> Dial { @odometer.wheels[index].dial() }

fn Draft.cut_door(edit self, index: Size, side: Side) {
  dial = @dial(index)
  @rooms[index].cut_door(side, dial)
}

// Returns the draft one step earlier, if the walker can have come from the room on that side.
fn Draft.step_back(self, plan: Plan, side: Side) -> Draft? {
  from = try room.find_at(@rooms, @rooms[@walker].place.toward(side))
  if from == plan.stair() { return none }

  var earlier = copy self
  _ = earlier.odometer.turn(from, -1)
  earlier.cut_door(@walker, side)
  earlier.cut_door(from, side.opposite())
  if [@walker, from].any(i => earlier.rooms[i].door_count() > @door_quotas[i]) { return none }

  earlier.walker = from
  earlier.visits[from] += 1
  earlier.steps_back.push(side.opposite())
  earlier
}

// Favors rooms that are new to the walk, so that it spreads through the house.
fn Draft.random_step_back(self, plan: Plan, edit rng: Rng) -> Draft? {
  choices = Side.all.filter_map(side => @step_back(plan, side))
  weights = choices.map(choice => if @visits[choice.walker] == 0 { 4.0 } else { 1.0 })
  choices[try rng.weighted(weights)]
}

// Adds doors that the tour has no use for, and hides the notebooks where it goes least.
fn Draft.finish(self, plan: Plan, edit rng: Rng) -> House {
  var rooms = copy @rooms
  for index, quota in @door_quotas {
    while rooms[index].door_count() < quota { rooms[index].doors[rng.below(4)] = true }
  }

  var hiding_places = List.filled_by(rooms.size - 1, index => index)
  hiding_places.retain(index => index != @walker and index != plan.stair())
  rng.shuffle(edit hiding_places)
  hiding_places.sort_by(index => @visits[index])
  for index in hiding_places[..plan.notebooks] { rooms[index].has_notebook = true }

  settings = @odometer.wheels.map(wheel => Setting { ..wheel.setting, dial: wheel.dial() })
  House(rooms, Odometer(settings), @walker)
}
