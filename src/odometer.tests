// Each wheel drives the next.
fn counter(dials: [Dial]) -> Odometer {
  Odometer(List.filled_by(dials.size, i => Setting {
    dial: dials[i],
    has_shaft: i + 1 < dials.size,
  }))
}

fn Odometer.dials(self) -> List<Dial> { @wheels.map(wheel => wheel.dial()) }

test "only the turn that completes a revolution is passed on" {
  var odometer = counter([0, 0])
  for _ in 0..3 { expect odometer.turn(0, 1) == 0 }
  expect odometer.dials() == [3, 0]
  expect odometer.turn(0, 1) == 1
  expect odometer.dials() == [0, 1]
}

test "a ripple runs through every wheel that stands at three, and can be wound back" {
  var odometer = counter([3, 3, 3, 1, 3])
  expect odometer.turn(1, 1) == 3
  expect odometer.dials() == [3, 0, 0, 2, 3]
  expect odometer.turn(1, -1) == 3
  expect odometer == counter([3, 3, 3, 1, 3])
}

test "a wheel with no shaft passes nothing on" {
  var odometer = Odometer([Setting { dial: 3, has_shaft: false }; 2])
  expect odometer.turn(0, 1) == 0
  expect odometer.dials() == [0, 3]
}

test "linked wheels count in base four" (pushes: List<(u8, Bool)>) {
  var odometer = counter([1, 2, 0]), mileage = 1 + 2 * 4
  for (choice, is_forward) in pushes {
    wheel = Int(choice) % 3
    _ = odometer.turn(wheel, if is_forward { 1 } else { -1 })
    mileage = (mileage + [1, 4, 16][wheel] * (if is_forward { 1 } else { 63 })) % 64
    expect odometer.dials() == [mileage % 4, mileage / 4 % 4, mileage / 16]
  }
}
