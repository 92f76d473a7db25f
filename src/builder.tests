import ./model { World }
import ./samples { attic, kitchen, library, small_house, stair, study, vault }

test "any number gives a house that fits its plan" (plan: Plan, number: Int) {
  house = build(plan, number).start
  rooms = house.rooms
  expect rooms.size == plan.columns * plan.rows + 1
  expect Set.of(rooms.map(each => each.place)).size == rooms.size
  expect Set.of(rooms.map(each => each.name.title.first_bytes(3))).size == rooms.size
  expect house.notebooks_left() == plan.notebooks
  expect house.odometer.wheels.count(wheel => wheel.setting.has_shaft)
    == plan.ripple + plan.spare_shafts
  expect rooms.count(each => each.door_count() == 4) == plan.halls
  expect rooms[plan.stair()].name is :stair and rooms[plan.stair()].door_count() == 1
}

test "the tour visits every room, and ends with the long ripple" (plan: Plan, number: Int) {
  puzzle = build(plan, number)
  var house = copy puzzle.start
  steps = puzzle.tour.map(side => house.step(side))
  expect house.is_won()
  for index in 0..house.rooms.size { expect house.is_visited(index) }
  onto_stair = steps[steps.size - 2]
  expect onto_stair.last_turned - onto_stair.from == plan.ripple
}

test "a number always gives the same house, and another number gives another" {
  plan = each(Plan.all)
  expect build(plan, 7) == build(plan, 7)
  expect build(plan, 7).start != build(plan, 8).start
}

// This tries every position that a player can reach in a cottage.
test "there's no way up but by a ripple through all of the stair's shafts" {
  start = build(:cottage, each(0..20)).start
  var waiting: List<House> = [start], seen = Set<(Size, List<Dial>, List<Bool>)>(), ways_up = 0
  while waiting.pop() is some(house) {
    for side in Side.all {
      var next = copy house
      step = next.step(side) catch _ { continue }
      if next.rooms[next.player].name is :stair and next.has_door(next.player, :north) {
        expect step.from == 0 and step.last_turned == Plan.cottage.stair()
        ways_up += 1
        continue
      }

      expect not next.is_won()
      dials = next.odometer.wheels.map(wheel => wheel.dial())
      position = (next.player, dials, List.filled_by(dials.size, i => next.holds_notebook(i)))
      if not seen.has(position) {
        seen.add(position)
        waiting.push(next)
      }
    }
  }

  expect ways_up > 0
}

test "the player has to turn each room that the long ripple passes through" (
  plan: Plan,
  number: Int,
) {
  puzzle = build(plan, number)
  var world = World(puzzle.start)
  start = copy world
  ripples = puzzle.tour.map(side => world.walk(side))
  (earlier, long) = (ripples[..ripples.size - 2], ripples[ripples.size - 2])
  expect long.size == plan.ripple + 1
  for index in long[1..plan.ripple] {
    expect start.rooms[index].quarters != 3 and earlier.any(ripple => ripple.has(index))
  }
}

test "a house can't be won by walking straight through it" {
  expect not build(:cottage, 88).start.is_won_by([:west, :north, :east, :north])
}

// Tries every walk in the model that enters no room twice, and expects that none of them wins.
fn expect_pacing_needed(start: House) {
  var waiting: List<(World, List<Size>)> = [(World(start), [start.player])]
  while waiting.pop() is some((world, path)) {
    expect not world.is_won()
    for side in Side.all {
      if not world.can_walk(side) { continue }
      var next = copy world
      _ = next.walk(side)
      if not path.has(next.player) { waiting.push((next, path + [next.player])) }
    }
  }
}

test "every way to the attic comes back to some room" (plan: Plan, number: Int) {
  expect_pacing_needed(build(plan, number).start)
}

// Few drafts can be walked straight through, and most of those are small, so draws may miss them.
test "every way up comes back to some room in the first few hundred cottages and villas" {
  plan = each(Plan.cottage, :villa)
  for number in 1..=400 { expect_pacing_needed(build(plan, number).start) }
}

test "a house needs pacing unless a walk through new rooms wins it" {
  expect not needs_pacing(small_house())
  var house = small_house()
  _ = house.step(:west)
  _ = house.step(:east)
  expect needs_pacing(house)
}

type Flaw =
  | second_stair_door
  | room_beside_attic
  | other_room_to_the_west
  | missing_shaft
  | shaft_from_stair
  | starts_on_stair
  | starts_in_attic
  | starts_ready

fn flawed_house(flaw: Flaw) -> House {
  sound = small_house()
  var rooms = copy sound.rooms, player = sound.player
  var settings = sound.odometer.wheels.map(wheel => wheel.setting)
  match flaw {
    :second_stair_door => rooms[stair].cut_door(:north, 0)
    :room_beside_attic => rooms[vault].place = Place { column: 2, row: 0 }
    :other_room_to_the_west => rooms.swap(kitchen, study)
    :missing_shaft => settings[kitchen].has_shaft = false
    :shaft_from_stair => settings[stair].has_shaft = true
    :starts_on_stair => player = stair
    :starts_in_attic => player = attic
    :starts_ready => settings[library].dial = 3
  }

  House(rooms, Odometer(settings), player)
}

test "the builder's checks refuse each flaw in a house" {
  expect has_one_way_up(small_house(), stair) and needs_setting_up(small_house(), stair)
  flaw = each(Flaw.all)
  expect has_one_way_up(flawed_house(flaw), stair) == (flaw is :starts_ready)
  expect needs_setting_up(flawed_house(flaw), stair) == (flaw is not :starts_ready)
}
