import ./builder { Plan }
import ./model { Model }
import ./samples { far_shaft_house, kitchen, library, small_house, small_tour, stair, study, vault }

fn game_after(sides: [Side]) -> Game {
  var game = Game(small_house())
  for side in sides { game.walk(side) }
  game
}

test "a room is unknown until it's in sight" {
  expect game_after([]).chart.last_seen == [none, some(2), some(0), some(0), none, some(0)]
  expect game_after([:west]).shown_dial(kitchen) == 3
}

test "the player watches the room behind them turn" {
  expect game_after([:west]).shown_dial(study) == 1
}

test "a room that turns out of sight stays on the map as it was" {
  var game = Game(far_shaft_house())
  game.walk(:east)
  expect game.house.dial(1) == 1 and game.shown_dial(1) == 0
}

test "a step that's refused changes only the news" {
  game = game_after([:east])
  expect game == Game { ..game_after([]), news: :refused(:east, :blocked) }
}

test "winding back keeps what was seen" {
  var game = game_after([:west])
  game.wind_back()
  expect game.house == small_house() and game.shown_dial(kitchen) == 3
  game.wind_back()
  expect game.house == small_house()
}

test "steps that are wound back go in front of those already ahead" {
  var game = game_after(small_tour)
  game.wind_back()
  expect game.ahead == [:north]
  game.restart()
  expect game.ahead.reversed() == small_tour
}

test "the same step leaves the rest ahead, a refused one all, and a different one none" {
  var game = game_after(small_tour)
  game.restart()
  game.walk(:west)
  game.walk(:south)
  expect game.news is :refused(_, _) and game.ahead.reversed() == small_tour[1..]
  game.walk(:east)
  expect game.trail.size == 2 and game.ahead.is_empty()
}

test "there's no walking out of the attic" {
  expect game_after(small_tour + [Side.south]) == game_after(small_tour)
}

test "notebooks that were never held together open every page, but not the attic" {
  var rooms = copy small_house().rooms
  rooms[vault].has_notebook = true
  rooms[vault].cut_door(:west, 0)
  var game = Game(House(rooms, small_house().odometer, study))
  game.walk(:east)
  game.wind_back()
  for side in small_tour { game.walk(side) }
  expect game.pages_read() == 2 and game.news is :refused(:north, :locked)
}

test "starting again gives the same house" (plan: Plan, number: u8, sides: List<Side>) {
  start = builder.build(plan, number).start
  var game = Game(start)
  for side in sides { game.walk(side) }
  game.restart()
  expect game.house == start and game.trail.is_empty()
}

test "a rumble that fits one room establishes the link, and the map then follows that room" {
  game = game_after([:west, :north, :south])
  expect game.chart.link_from(kitchen) == library and game.chart.link_from(library) == stair
  expect game.house.dial(stair) == 1 and game.shown_dial(stair) == 1
}

test "a revolution in silence shows that a room has no shaft" {
  var game = game_after([:west, :east, :west, :east, :west, :east])
  expect game.chart.leads[study] is :unheard
  game.walk(:west)
  expect game.chart.leads[study] is :no_shaft
}

test "a room that's never been seen isn't marked, since nobody knows that it came full circle" {
  var game = Game(builder.build(:manor, 38).start)
  game.walk(:west)
  pantry = game.house.rooms.find_where(each => each.name is :pantry) else panic("it has a pantry")
  expect game.chart.is_tracked(pantry) and game.shown_dial(pantry) is none
  expect game.house.dial(pantry) == 0 and game.chart.leads[pantry] is :unheard
}

test "winding back keeps the links" {
  var game = game_after([:west, :north, :south])
  game.restart()
  expect game.chart.link_from(library) == stair and game.shown_dial(stair) == 0
}

fn doors_at(game: Game, index: Size, dial: Dial) -> List<Bool> {
  Side.all.map(side => game.house.rooms[index].has_door(side, dial))
}

test "a long wander agrees with the model, in the house and on the map" (plan: Plan, seed: u16) {
  puzzle = builder.build(plan, seed)
  var game = Game(puzzle.start), plain = Model(puzzle.start)
  for move in model.wander(puzzle, seed) {
    model.play(edit game, move)
    plain.play(move)
    expect game.house.player == plain.world.player and game.trail.size == plain.earlier.size
    expect game.ahead.reversed() == plain.ahead
    expect game.pages_read() == plain.pages_read
    expect game.best?.size == plain.arrivals.min()
    if game.best is some(best) { expect puzzle.start.is_won_by(best) }
    for index, each in plain.world.rooms {
      expect doors_at(game, index, game.house.dial(index)) == each.doors
      expect game.house.holds_notebook(index) == each.has_notebook
      expect game.shown_dial(index).map(dial => doors_at(game, index, dial))
        == plain.shown(index)?.doors
    }
  }
}

test "a link is established just when the clues leave one room" (plan: Plan, seed: u16) {
  puzzle = builder.build(plan, seed)
  var game = Game(puzzle.start), plain = Model(puzzle.start)
  for move in model.wander(puzzle, seed) {
    model.play(edit game, move)
    plain.play(move)
    for source, lead in game.chart.leads {
      expect game.chart.link_from(source) == plain.link_from(source)
      match lead {
        :suspects(rooms) => expect plain.suspects(source) == rooms
        else => expect plain.suspects(source) is none
      }

      expect (lead is :no_shaft) == plain.silent.has(source)
    }
  }
}

test "u and then f puts the house and the trail back, anywhere in a wander" (
  plan: Plan,
  seed: u16,
) {
  puzzle = builder.build(plan, seed)
  var game = Game(puzzle.start)
  for move in model.wander(puzzle, seed) {
    model.play(edit game, move)
    if game.trail.is_empty() { continue }
    var again = copy game
    again.wind_back()
    again.redo()
    expect again.house == game.house and again.trail == game.trail and again.ahead == game.ahead
  }
}

test "f only takes a step that was walked from that very position" (plan: Plan, seed: u16) {
  puzzle = builder.build(plan, seed)
  var game = Game(puzzle.start), walked = List<(House, Side)>()
  for move in model.wander(puzzle, seed) {
    before = copy game
    model.play(edit game, move)
    if game.trail.size <= before.trail.size { continue }
    taken = (before.house, game.trail[before.trail.size].side)
    if move is :redo { expect walked.has(taken) } else { walked.push(taken) }
  }
}

test "a visit can be taken up again at any point of a wander" (plan: Plan, seed: u16) {
  puzzle = builder.build(plan, seed)
  var game = Game(puzzle.start)
  for move in model.wander(puzzle, seed) {
    model.play(edit game, move)
    expect resume(puzzle.start, game.visit()) == Game { ..game, news: :returned }
  }
}

test "a visit that doesn't fit its house is refused" {
  visit = game_after([:west, :north]).visit()
  expect resume(small_house(), visit) is not none

  misfit = each(
    Visit { ..visit, trail: [:east] },
    Visit { ..visit, trail: [:west] },
    Visit { ..game_after(small_tour).visit(), trail: small_tour + [Side.south] },
    Visit { ..visit, ahead: [:west] },
    Visit { ..visit, ahead: [:south, :north, :east] },
    Visit { ..game_after([]).visit(), ahead: [:west] },
    Visit { ..visit, chart: Chart(far_shaft_house()) },
    Visit { ..visit, notebooks_found: Set() },
    Visit { ..visit, notebooks_found: Set.of([Size(library), study]) },
    Visit { ..visit, notebooks_found: Set.of([Size(library), 99]) },
    Visit { ..visit, best: some([:west, :north]) },
  )
  expect resume(small_house(), misfit) is none
}
