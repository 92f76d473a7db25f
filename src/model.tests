// A plain model of the brief and NOTES.md, which uses none of the game's rules. It's slow, and has
// to stay apart from the code that it checks.
import random
import ./builder { Puzzle }
import ./game { Game }
import ./house { House }
import ./room { Side }

// Doors are listed clockwise from the north, and really move.
pub data ModelRoom {
  title: Text,
  place: (Int, Int),
  doors: List<Bool>,
  quarters: Int = 0,
  drives: Size?,
  has_notebook: Bool,
}

// All that winding back restores.
pub data World { rooms: List<ModelRoom>, player: Size }

const headings = [(0, -1), (1, 0), (0, 1), (-1, 0)]

pub fn World.new(house: House) -> World {
  var world = World { rooms: [], player: house.player }
  for index, each in house.rooms {
    setting = house.odometer.wheels[index].setting
    world.rooms.push(ModelRoom {
      title: each.name.title,
      place: (each.place.column, each.place.row),
      doors: copy each.doors[..],
      drives: if setting.has_shaft { some(index + 1) } else { none },
      has_notebook: each.has_notebook,
    })

    for _ in 0..setting.dial { _ = world.turn(index) }
  }

  world
}

// Returns the rooms that turned, in order.
fn World.turn(edit self, index: Size) -> List<Size> {
  edit turned = @rooms[index]
  turned.doors = turned.doors[3..] + turned.doors[..3]
  turned.quarters = (turned.quarters + 1) % 4
  if turned.quarters == 0 and turned.drives is some(next) { [index] + @turn(next) } else { [index] }
}

// Returns the room on that side of the player, if two doors meet there.
pub fn World.through(self, side: Side) -> Size? {
  (here, heading) = (@rooms[@player], Int(side))
  place = (here.place.0 + headings[heading].0, here.place.1 + headings[heading].1)
  next = try @rooms.find_where(each => each.place == place)
  if here.doors[heading] and @rooms[next].doors[(heading + 2) % 4] { some(next) } else { none }
}

pub fn World.is_won(self) -> Bool { @rooms[@player].title == "Attic" }

pub fn World.can_walk(self, side: Side) -> Bool {
  next = @through(side) else return false
  is_locked = @rooms[next].title == "Attic" and @rooms.any(each => each.has_notebook)
  not is_locked and not @is_won()
}

// Returns the rooms that turned, beginning with the one that was left.
pub fn World.walk(edit self, side: Side) -> List<Size> {
  require @can_walk(side)

  next = @through(side) else panic("there's a way through")
  @rooms[next].has_notebook = false
  @turn(replace(edit @player, next))
}

pub fn World.is_in_sight(self, index: Size) -> Bool {
  index == @player or Side.all.any(side => @through(side) == index)
}

// Returns how a rumble in one room sounds from another.
pub fn World.sound(self, index: Size, listener: Size) -> Text {
  ((x, y), (from_x, from_y)) = (@rooms[index].place, @rooms[listener].place)
  if index == listener { return "under your feet" }
  var compass = List<Text>()
  if y < from_y { compass.push("north") }
  if y > from_y { compass.push("south") }
  if x < from_x { compass.push("west") }
  if x > from_x { compass.push("east") }
  distance = if (x - from_x).abs() + (y - from_y).abs() > 2 { "far" } else { "close by" }
  "{distance} to the {compass.join("-")}"
}

// What the player has noticed about one shaft.
pub type Clue =
  | heard(listener: Size, sound: Text)
  | felt(room: Size, is_humming: Bool)
  | struck_off(room: Size)

// The house, and all that the player has noticed in it.
pub data Model {
  world: World,
  earlier: List<World> = [],
  walked: List<Side> = [],
  // The steps that were wound back, in the order that they were walked.
  ahead: List<Side> = [],
  last_seen: List<ModelRoom?>,
  clues: List<List<Clue>>,
  // The rooms that are known to have come full circle with no rumble.
  silent: Set<Size> = Set(),
  // The notebooks that nobody has ever picked up, by the title of their room.
  untouched: List<Text>,
  pages_read: Size = 0,
  // The steps on the trail at each arrival in the attic.
  arrivals: List<Size> = [],
}

pub type Move = walk(Side) | wind_back | redo | restart

pub fn Model.new(house: House) -> Model {
  world = World(house)
  var model = Model {
    last_seen: world.rooms.map(each => if each.title == "Stair" or each.title == "Attic" {
      some(each)
    } else {
      none
    }),
    clues: List.filled(world.rooms.size, List<Clue>()),
    untouched: world.rooms.filter(each => each.has_notebook).map(each => each.title),
    world,
  }

  model.look()
  model
}

pub fn Model.play(edit self, move: Move) {
  match move {
    :walk(side) => if @world.can_walk(side) { @walk(side) }
    :wind_back => @wind_back()
    :redo => if not @world.is_won() and @ahead.first() is some(side) { @walk(side) }
    :restart => while not @earlier.is_empty() { @wind_back() }
  }
}

fn Model.walk(edit self, side: Side) {
  @earlier.push(@world)
  @walked.push(side)
  @ahead = if @ahead.first() == side { copy @ahead[1..] } else { [] }
  ripple = @world.walk(side)
  @last_seen[ripple[0]] = @world.rooms[ripple[0]]
  @look()
  @listen(ripple)
  @settle()
  if @world.is_won() { @arrivals.push(@earlier.size) }
  if @untouched.find(@world.rooms[@world.player].title) is some(at) {
    _ = @untouched.remove(at)
    @pages_read += 1
  }
}

fn Model.wind_back(edit self) {
  @world = @earlier.pop() else return
  @ahead.insert(0, @walked.pop() else panic("a step led here"))
  @look()
  @settle()
}

// The player feels the floor for each shaft that they've heard, and then strikes off what they can.
fn Model.settle(edit self) {
  for source, each in @world.rooms {
    if not @clues[source].is_empty() {
      @clues[source].push_unique(:felt(@world.player, each.drives == @world.player))
    }
  }

  while @strike_off_one() {}
}

fn Model.look(edit self) {
  for index, each in @world.rooms {
    if @world.is_in_sight(index) { @last_seen[index] = each }
  }
}

// The player follows a ripple for as long as they know which room it has reached.
fn Model.listen(edit self, ripple: [Size]) {
  for at, source in ripple {
    if at > 0 and @link_from(ripple[at - 1]) is none { return }
    if ripple.get(at + 1) is some(next) {
      @clues[source].push_unique(:heard(@world.player, @world.sound(next, @world.player)))
    } else if @shown(source)?.quarters == 0 {
      @silent.add(source)
    }
  }
}

// Returns false if the established links rule out no suspect that's still on a list.
fn Model.strike_off_one(edit self) -> Bool {
  links = List.filled_by(@world.rooms.size, source => @link_from(source))
  for source in 0..links.size {
    for suspect in @suspects(source) else [] {
      if is_ruled_out(links, source, suspect) {
        @clues[source].push(:struck_off(suspect))
        return true
      }
    }
  }

  false
}

// `links` has the room that each one is known to drive.
fn is_ruled_out(links: [Size?], source: Size, suspect: Size) -> Bool {
  for other, target in links {
    if other != source and target == suspect { return true }
  }

  var at = suspect
  while links[at] is some(next) {
    if next == source { return true }
    at = next
  }

  false
}

// Returns the rooms that fit every clue about this room's shaft, if it has been heard.
pub fn Model.suspects(self, source: Size) -> List<Size>? {
  if @clues[source].is_empty() { return none }
  List
    .filled_by(@world.rooms.size, index => Size(index))
    .filter(
      index => index != source and @clues[source].all(clue => match clue {
        :heard(listener, sound) => @world.sound(index, listener) == sound
        :felt(walked_into, is_humming) => (index == walked_into) == is_humming
        :struck_off(struck) => index != struck
      })
    )
}

pub fn Model.link_from(self, source: Size) -> Size? {
  if @suspects(source) is some([only]) { some(only) } else { none }
}

// Returns whether the link that drives this room is established.
pub fn Model.is_traced(self, index: Size) -> Bool {
  @world.rooms.find_where(each => each.drives == index) is some(source)
    and @link_from(source) == index
}

// Returns a room as the map should show it.
pub fn Model.shown(self, index: Size) -> ModelRoom? {
  seen = try @last_seen[index]
  if @is_traced(index) { @world.rooms[index] } else { seen }
}

// Makes the same move in the real game.
pub fn play(edit game: Game, move: Move) {
  match move {
    :walk(side) => game.walk(side)
    :wind_back => game.wind_back()
    :redo => game.redo()
    :restart => game.restart()
  }
}

// Returns a long walk. Random steps seldom meet a long ripple or the attic, so it twice starts
// again and follows the tour: once part of the way, and once to the end. Then it goes to
// and fro along that last walk, and may stray from it.
pub fn wander(puzzle: Puzzle, seed: Int) -> List<Move> {
  var rng = random.new(seed), moves = List<Move>()
  for length in [0, rng.below(puzzle.tour.size), puzzle.tour.size] {
    moves.push(:restart)
    for side in puzzle.tour[..length] { moves.push(:walk(side)) }
    for _ in 0..if length == 0 { 150 } else { 30 } {
      moves.push(if rng.below(8) == 0 { :wind_back } else { :walk(Side.all[rng.below(4)]) })
    }
  }

  moves.push(:restart)
  moves.grow_by(rng.below(puzzle.tour.size + 2), :redo)
  for _ in 0..30 {
    moves.push(match rng.below(5) {
      0 => :walk(Side.all[rng.below(4)])
      1 | 2 => :wind_back
      else => :redo
    })
  }

  moves
}
