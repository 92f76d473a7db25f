// What the player knows of the house. The map is drawn from this.
import ./house { House }
import ./odometer { Dial }
import ./room { Side }

pub type Chart { pub readonly last_seen: List<Dial?> }

// The player can see the stair and the attic from the garden, before going in.
pub fn Chart.new(house: House) -> Chart {
  claim result.last_seen.size == house.rooms.size

  var chart = Chart {
    last_seen: List.filled_by(house.rooms.size, index => {
      if house.rooms[index].name is :stair | :attic { some(house.dial(index)) } else { none }
    }),
  }

  chart.look_around(house, house.player)
  chart
}

// The player sees the room that they're in, and through any two doors that meet.
pub fn is_in_sight(house: House, index: Size) -> Bool {
  index == house.player or Side.all.any(side => house.way(side) == :open(index))
}

// Notes the rooms that are in sight, and the one that the player has just left and watched turn.
pub fn Chart.look_around(edit self, house: House, just_left: Size) {
  require @last_seen.size == house.rooms.size

  claim @last_seen.size == house.rooms.size
  claim every i in 0..house.rooms.size {
    @last_seen[i]
      == if i == just_left or is_in_sight(house, i) {
        some(house.dial(i))
      } else {
        (old @last_seen)[i]
      }
  }

  for index in 0..house.rooms.size {
    if index == just_left or is_in_sight(house, index) { @last_seen[index] = house.dial(index) }
  }
}

// Returns the dial that the map shows for a room, or none if the room has never been seen.
pub fn Chart.shown_dial(self, index: Size) -> Dial? { @last_seen[index] }
