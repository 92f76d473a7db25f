import ./samples { kitchen, library, small_house, small_tour, stair, study }

test "leaving a room turns it, and no other" {
  var house = small_house()
  expect house.step(:west) == Step { side: :west, from: study, to: library, last_turned: study }
  expect house.odometer.wheels.map(wheel => wheel.dial()) == [3, 2, 0, 1, 0, 0]
}

test "a step needs two doors that meet" {
  var house = small_house()
  expect house.step(:south) fails :outside
  expect house.step(:east) fails :blocked
  expect house.step(:north) fails :blocked
  expect house == small_house()
}

test "a ripple turns the stair with the player inside" {
  var house = small_house()
  _ = house.step(:west)
  _ = house.step(:north)
  expect house.step(:east) == Step { side: :east, from: kitchen, to: stair, last_turned: stair }
  expect house.step(:west) fails :no_door
  expect not house.is_won()
  _ = house.step(:north)
  expect house.is_won()
}

test "the attic is locked while a notebook is missing" {
  var house = small_house(has_notebook_in_vault: true)
  for side in small_tour[..3] { _ = house.step(side) }
  expect house.step(:north) fails :locked
  expect house.is_stuck() and house.notebooks_left() == 1
}

test "winding back puts a notebook back" {
  var house = small_house()
  step = house.step(:west)
  expect house.notebooks_left() == 0
  house.wind_back(step)
  expect house.notebooks_left() == 1 and house == small_house()
}

test "a tour has to be walkable, and to end in the attic" {
  expect small_house().is_won_by(small_tour)
  expect not small_house().is_won_by(small_tour[..3])
  expect not small_house().is_won_by([:south, :west, :north, :east, :north])
}
