// The house as it really is, and the rules for walking through it.
import ./odometer { Dial, Odometer, is_ripple }
import ./room { Room, Side }

// Each room sits on the wheel that has its position in the list. So that order is the secret of the
// house, and nothing on the screen may follow it.
pub type House {
  pub readonly rooms: List<Room>,
  pub readonly odometer: Odometer,
  pub readonly player: Size,
}
  claim @odometer.wheels.size == @rooms.size and @player < @rooms.size

pub type Refusal = no_door | outside | blocked | locked
pub type Way = open(Size) | shut(Refusal)

// The player went from one room to another, and the rooms in `from..=last_turned` turned.
pub data Step { side: Side, from: Size, to: Size, last_turned: Size }

pub fn House.new(take rooms: List<Room>, take odometer: Odometer, player: Size) -> House {
  require odometer.wheels.size == rooms.size and player < rooms.size

  House { rooms, odometer, player }
}

pub fn House.title(self, index: Size) -> Str { @rooms[index].name.title }

pub fn House.dial(self, index: Size) -> Dial { @odometer.wheels[index].dial() }

pub fn House.has_shaft(self, index: Size) -> Bool { @odometer.wheels[index].setting.has_shaft }

pub fn House.has_door(self, index: Size, side: Side) -> Bool {
  @rooms[index].has_door(side, @dial(index))
}

// A room's wheel counts the times it was left, so a step that's wound back is no longer a visit.
pub fn House.is_visited(self, index: Size) -> Bool {
  index == @player or @odometer.wheels[index].pushes > 0
}

pub fn House.holds_notebook(self, index: Size) -> Bool {
  @rooms[index].has_notebook and not @is_visited(index)
}

pub fn House.notebook_count(self) -> Size { @rooms.count(each => each.has_notebook) }

pub fn House.notebooks_left(self) -> Size {
  claim (result == 0) == every i in 0..@rooms.size { not @holds_notebook(i) }

  var left: Size = 0
  for index in 0..@rooms.size {
    if @holds_notebook(index) { left += 1 }
  }

  left
}

pub fn House.is_won(self) -> Bool { @rooms[@player].name is :attic }

// Returns whether this room is on that side of the player, and both rooms have a door there.
pub fn House.doors_meet(self, side: Side, index: Size) -> Bool {
  @rooms[index].place == @rooms[@player].place.toward(side)
    and @has_door(@player, side)
    and @has_door(index, side.opposite())
}

// Returns the room that the player would enter by that side, or why they can't.
pub fn House.way(self, side: Side) -> Way {
  if not @has_door(@player, side) { return :shut(:no_door) }
  next = room.find_at(@rooms, @rooms[@player].place.toward(side)) else return :shut(:outside)
  if not @has_door(next, side.opposite()) { return :shut(:blocked) }
  if @rooms[next].name is :attic and @notebooks_left() > 0 { return :shut(:locked) }
  :open(next)
}

pub fn House.is_stuck(self) -> Bool { Side.all.all(side => @way(side) is :shut(_)) }

// Says that room `to` is on that side of the player, that both have a door there, and that it isn't
// the attic with a notebook still to find.
spec fn may_enter(house: House, side: Side, to: Int) -> Bool {
  0 <= to < house.rooms.size
    and house.rooms[to].place == house.rooms[house.player].place.toward(side)
    and house.has_door(house.player, side)
    and house.has_door(to, side.opposite())
    and if house.rooms[to].name is :attic {
      every i in 0..house.rooms.size { not house.holds_notebook(i) }
    }
}

// Says that the step's ripple followed shafts, and stopped short of one only for want of a
// revolution.
pub spec fn House.has_just_rippled(self, step: Step) -> Bool {
  step.from <= step.last_turned < @rooms.size
    and (every i in step.from..step.last_turned { @has_shaft(i) })
    and not (@has_shaft(step.last_turned) and @dial(step.last_turned) == 0)
}

// A step, with the house before and after it.
pub spec data Leg { before: House, step: Step, after: House }

// Says that the rules allow this step, and that it has just this effect.
pub spec fn is_sound(leg: Leg) -> Bool {
  (before, step, after) = (leg.before, leg.step, leg.after)
  step.from == before.player
    and step.to == after.player
    and after.rooms == before.rooms
    and not before.is_won()
    and before.way(step.side) == :open(step.to)
    and is_ripple(before.odometer.wheels, after.odometer.wheels, step.from, step.last_turned, 1)
}

// Walks into the next room. The one that was left turns once the player is through.
pub fn House.step(edit self, side: Side) -> Step {
  claim @rooms == old @rooms
  claim succeeds
    == (room.find_at(@rooms, @rooms[old @player].place.toward(side)) is some(to)
      and may_enter(old self, side, to))
  claim if fails { self == old self }
  claim if succeeds {
    result.from == old @player
      and result.to == @player
      and may_enter(old self, side, @player)
      and is_ripple(old @odometer.wheels, @odometer.wheels, result.from, result.last_turned, 1)
  }

  match @way(side) {
    :shut(refusal) => fail refusal
    :open(to) => {
      from = replace(edit @player, to)
      Step { side, from, to, last_turned: @odometer.turn(from, 1) }
    }
  }
}

// Takes back the latest step.
pub fn House.wind_back(edit self, step: Step) {
  require step.to == @player and step.from < @rooms.size

  _ = @odometer.turn(step.from, -1)
  @player = step.from
}

// This is here for its claim: winding back any step leaves the house exactly as it was. That
// includes a step out of the attic, which a game never takes, so `Game.wind_back` doesn't cover it.
pub fn winding_back_is_exact(before: House, side: Side) -> Bool {
  claim result

  var house = copy before
  step = house.step(side) catch _ { return true }
  house.wind_back(step)
  house == before
}

// This is here for its claim: the room that's left has each of its doors one side further
// clockwise.
pub fn leaving_turns_the_doors(before: House, side: Side) -> Bool {
  claim result

  var house = copy before
  _ = house.step(side) catch _ { return true }
  left = before.player
  house.has_door(left, :east) == before.has_door(left, :north)
    and house.has_door(left, :south) == before.has_door(left, :east)
    and house.has_door(left, :west) == before.has_door(left, :south)
    and house.has_door(left, :north) == before.has_door(left, :west)
}

// This is here for its claim: a player who walks into a room with one door, such as the stair, has
// a door to the north in just two cases. They came from the west and that step's ripple turned the
// room, or they came from the north and it didn't.
pub fn only_a_ripple_opens_the_stair(before: House, side: Side) -> Bool {
  claim result

  var house = copy before
  step = house.step(side) catch _ { return true }
  if house.rooms[step.to].door_count() != 1 { return true }
  has_turned = step.from < step.to <= step.last_turned
  house.has_door(step.to, :north) == if has_turned { side is :east } else { side is :south }
}

// Returns whether these steps can all be taken, and end in the attic.
pub fn House.is_won_by(self, tour: [Side]) -> Bool {
  var house = copy self
  for side in tour {
    _ = house.step(side) catch _ { return false }
  }

  house.is_won()
}
