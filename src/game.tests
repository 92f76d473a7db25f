import random
import ./builder { Plan }
import ./samples { far_shaft_house, kitchen, library, small_house, small_tour, stair, study, vault }

fn game_after(sides: [Side]) -> Game {
  var game = Game(small_house())
  for side in sides { game.walk(side) }
  game
}

test "a room is unknown until it's in sight" {
  expect game_after([]).chart.last_seen == [none, some(2), some(0), some(0), none, some(0)]
  expect game_after([:west]).shown_dial(kitchen) == 3
}

test "the player watches the room behind them turn" {
  expect game_after([:west]).shown_dial(study) == 1
}

test "a room that turns out of sight stays on the map as it was" {
  var game = Game(far_shaft_house())
  game.walk(:east)
  expect game.house.dial(1) == 1 and game.shown_dial(1) == 0
}

test "a step that's refused changes only the news" {
  game = game_after([:east])
  expect game == Game { ..game_after([]), news: :refused(:east, :blocked) }
}

test "winding back keeps what was seen" {
  var game = game_after([:west])
  game.wind_back()
  expect game.house == small_house() and game.shown_dial(kitchen) == 3
  game.wind_back()
  expect game.house == small_house()
}

test "there's no walking out of the attic" {
  expect game_after(small_tour + [Side.south]) == game_after(small_tour)
}

test "starting again gives the same house" (plan: Plan, number: u8, sides: List<Side>) {
  start = builder.build(plan, number).start
  var game = Game(start)
  for side in sides { game.walk(side) }
  game.restart()
  expect game.house == start and game.trail.is_empty()
}

test "a rumble that fits one room establishes the link, and the map then follows that room" {
  game = game_after([:west, :north, :south])
  expect game.chart.link_from(kitchen) == library and game.chart.link_from(library) == stair
  expect game.house.dial(stair) == 1 and game.shown_dial(stair) == 1
}

test "a revolution in silence shows that a room has no shaft" {
  var game = game_after([:west, :east, :west, :east, :west, :east])
  expect game.chart.leads[study] is :unheard
  game.walk(:west)
  expect game.chart.leads[study] is :no_shaft
}

test "winding back keeps the links" {
  var game = game_after([:west, :north, :south])
  game.restart()
  expect game.chart.link_from(library) == stair and game.shown_dial(stair) == 0
}

// A plain model of the brief, which uses none of the game's rules. Doors are listed clockwise from
// the north, and really move.
data ModelRoom {
  place: (Int, Int),
  doors: List<Bool>,
  quarters: Int,
  drives: Size?,
  last_seen: List<Bool>? = none,
}

data Model { rooms: List<ModelRoom>, player: Size }

const headings = [(0, -1), (1, 0), (0, 1), (-1, 0)]

fn model_of(house: House) -> Model {
  var model = Model { rooms: [], player: house.player }
  for index, each in house.rooms {
    setting = house.odometer.wheels[index].setting
    model.rooms.push(ModelRoom {
      place: (each.place.column, each.place.row),
      doors: copy each.doors[..],
      quarters: 0,
      drives: if setting.has_shaft { some(index + 1) } else { none },
    })

    for _ in 0..setting.dial { model.turn(index) }
    if each.name is :stair | :attic { model.see(index) }
  }

  model.look()
  model
}

fn Model.turn(edit self, index: Size) {
  edit turned = @rooms[index]
  turned.doors = turned.doors[3..] + turned.doors[..3]
  turned.quarters += 1
  if turned.quarters % 4 == 0 and turned.drives is some(next) { @turn(next) }
}

fn Model.through(self, heading: Size) -> Size? {
  here = @rooms[@player]
  place = (here.place.0 + headings[heading].0, here.place.1 + headings[heading].1)
  next = try @rooms.find_where(each => each.place == place)
  if here.doors[heading] and @rooms[next].doors[(heading + 2) % 4] { some(next) } else { none }
}

fn Model.see(edit self, index: Size) { @rooms[index].last_seen = @rooms[index].doors }

fn Model.look(edit self) {
  @see(@player)
  for heading in 0..4 {
    if @through(heading) is some(next) { @see(next) }
  }
}

fn doors_at(game: Game, index: Size, dial: Dial) -> List<Bool> {
  Side.all.map(side => game.house.rooms[index].has_door(side, dial))
}

test "a long wander agrees with the model, in the house and on the map" (plan: Plan, seed: u16) {
  var game = Game(builder.build(plan, seed).start), rng = random.new(seed)
  var model = model_of(game.house), earlier = List<Model>()
  for _ in 0..150 {
    heading = rng.below(4)
    if model.through(heading) is some(next) and game.house.rooms[next].name is :attic { continue }
    left = model.player
    if rng.below(8) == 0 and earlier.pop() is some(before) {
      game.wind_back()
      model.player = before.player
      for index, each in before.rooms {
        model.rooms[index] = ModelRoom { ..each, last_seen: model.rooms[index].last_seen }
      }
    } else {
      game.walk(Side.all[heading])
      if model.through(heading) is some(next) {
        earlier.push(model)
        model.player = next
        model.turn(left)
        model.see(left)
      }
    }

    model.look()
    expect game.house.player == model.player
    for index, each in model.rooms {
      expect doors_at(game, index, game.house.dial(index)) == each.doors
      is_linked = List.filled_by(model.rooms.size, i => game.chart.link_from(i)).has(index)
      expected = if is_linked { each.last_seen.map(_ => each.doors) } else { each.last_seen }
      expect game.shown_dial(index).map(dial => doors_at(game, index, dial)) == expected
    }
  }
}
