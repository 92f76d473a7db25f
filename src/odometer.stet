// The gears under the house. Each room sits on a wheel, and a wheel may have a shaft that drives
// the next one in the list, like the digits of a mileage counter. A shaft can't lead anywhere else,
// so shafts can't form a loop.

// How many quarter turns a wheel stands past its zero mark.
pub type Dial = Int where 0 <= it <= 3

// A quarter turn clockwise is 1, and winding one back is -1.
pub type Push = Int where it == 1 or it == -1

// How a wheel is built.
pub data Setting { dial: Dial, has_shaft: Bool }

pub data Wheel {
  setting: Setting,
  // The sum of the pushes that it has had directly, and not through a shaft.
  pushes: Int,
  // Its whole reading in quarter turns, which doesn't wrap at a revolution.
  turns: Int,
}

pub type Odometer { pub readonly wheels: List<Wheel> }
  // A wheel has turned once for each push, and once for each revolution of the wheel that drives
  // it.
  claim every i in 0..@wheels.size { is_in_step(@wheels, i) }
  // Every shaft has a wheel to drive.
  claim every i in 0..@wheels.size {
    if @wheels[i].setting.has_shaft { i + 1 < @wheels.size }
  }

spec fn passed_on(wheel: Wheel) -> Int {
  if wheel.setting.has_shaft { wheel.turns.floor_div(4) } else { 0 }
}

spec fn received(wheels: [Wheel], i: Int) -> Int {
  if 1 <= i <= wheels.size { passed_on(wheels[i - 1]) } else { 0 }
}

spec fn is_in_step(wheels: [Wheel], i: Int) -> Bool {
  0 <= i < wheels.size
    and wheels[i].turns == wheels[i].setting.dial + wheels[i].pushes + received(wheels, i)
}

pub fn Odometer.new(settings: [Setting]) -> Odometer {
  require settings.size > 0 and not settings[settings.size - 1].has_shaft
  claim result.wheels.size == settings.size
  claim every i in 0..settings.size {
    result.wheels[i] == Wheel { setting: settings[i], pushes: 0, turns: settings[i].dial }
  }

  Odometer { wheels: settings.map(setting => Wheel { setting, pushes: 0, turns: setting.dial }) }
}

pub fn Wheel.dial(self) -> Dial { @turns.floor_mod(4) }

// Returns whether this push would take the wheel past its zero mark and so turn its shaft.
fn Wheel.carries(self, push: Push) -> Bool {
  @setting.has_shaft and @dial() == if push == 1 { 3 } else { 0 }
}

// Says that a push on wheel `first` rippled as far as wheel `last`, and changed nothing else.
pub spec fn is_ripple(before: [Wheel], after: [Wheel], first: Int, last: Int, push: Push) -> Bool {
  0 <= first <= last < before.size
    and after.size == before.size
    and not before[last].carries(push)
    and every i in 0..before.size {
      after[i].setting == before[i].setting
        and after[i].pushes == before[i].pushes + (if i == first { push } else { 0 })
        and after[i].turns == before[i].turns + (if first <= i <= last { push } else { 0 })
        and if first <= i < last { before[i].carries(push) }
    }
}

// Pushes one wheel, and returns the last wheel that turned. All those between them turned too.
pub fn Odometer.turn(edit self, first: Size, push: Push) -> Size {
  require first < @wheels.size
  claim is_ripple(old @wheels, @wheels, first, result, push)
  claim terminates

  var last = first
  while @wheels[last].carries(push) { last += 1 }

  @wheels[first].pushes += push
  for i in first..last + 1 { @wheels[i].turns += push }
  last
}
