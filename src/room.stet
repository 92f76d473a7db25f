// A room's name, its place in the house and its doors.
import ./odometer { Dial }

// The sides are in clockwise order. `columns` and `rows` are the step that each one takes.
pub table Side | columns: Int | rows: Int {
  north        | 0            | -1
  east         | 1            | 0
  south        | 0            | 1
  west         | -1           | 0
}

pub fn Side.turned(self, quarters: Int) -> Side { Side.all[(Int(self) + quarters).floor_mod(4)] }

pub fn Side.opposite(self) -> Side {
  claim result.columns == -@columns and result.rows == -@rows

  @turned(2)
}

// Row 0 is the roof, at the top of the map, which has only the attic.
pub data Place { column: Int, row: Int }

pub fn Place.toward(self, side: Side) -> Place {
  Place { column: @column + side.columns, row: @row + side.rows }
}

// A title has to fit between a room's walls, and no two begin with the same three letters.
pub table Name | title: Str {
  attic        | "Attic"
  stair        | "Stair"
  ballroom     | "Ballroom"
  chapel       | "Chapel"
  darkroom     | "Darkroom"
  forge        | "Forge"
  gallery      | "Gallery"
  hothouse     | "Hothouse"
  kitchen      | "Kitchen"
  library      | "Library"
  nursery      | "Nursery"
  orrery       | "Orrery"
  pantry       | "Pantry"
  study        | "Study"
  vault        | "Vault"
  workshop     | "Workshop"
}

pub fn Name.short(self) -> Str { @title.first_bytes(3) }

pub data Room {
  name: Name,
  place: Place,
  // Whether each side has a door when the room's dial is at zero.
  doors: [Bool; 4] = [false; 4],
  has_notebook: Bool = false,
}

pub fn Room.has_door(self, side: Side, dial: Dial) -> Bool { @doors[Int(side.turned(-dial))] }

// Makes a door that's on this side whenever the room's dial has this reading.
pub fn Room.cut_door(edit self, side: Side, dial: Dial) { @doors[Int(side.turned(-dial))] = true }

pub fn Room.door_count(self) -> Size { @doors.count(is_door => is_door) }

// One more on the dial moves every door one side clockwise.
pub proof fn doors_turn_clockwise(room: Room, dial: Dial, next: Dial) {
  require next == (dial + 1) % 4
  claim room.has_door(:east, next) == room.has_door(:north, dial)
  claim room.has_door(:south, next) == room.has_door(:east, dial)
  claim room.has_door(:west, next) == room.has_door(:south, dial)
  claim room.has_door(:north, next) == room.has_door(:west, dial)
}

// Returns the position in the list of the room that's at this place.
pub fn find_at(rooms: [Room], place: Place) -> Size? {
  rooms.find_where(room => room.place == place)
}
