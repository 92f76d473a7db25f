// All that the map says about one room. A room is drawn from its tile alone, so the drawing can't
// give away anything else.
import ./chart
import ./game { Game }
import ./odometer { Dial }
import ./room { Name, Room }

// How the player knows a room, which sets its color.
pub type Standing = here | unseen | traced | in_sight | remembered

// What the player knows of the shaft that leaves a room.
pub type ShaftMark = unheard | no_shaft | in_doubt | drives(Name)

pub data Interior { room: Room, dial: Dial, has_notebook: Bool }

pub data Tile {
  name: Name,
  // This is none until the room has been seen.
  interior: Interior?,
  standing: Standing,
  is_suspect: Bool,
  shaft: ShaftMark,
}

pub fn Tile.new(game: Game, index: Size) -> Tile {
  require index < game.house.rooms.size

  claim result.interior?.dial == game.shown_dial(index)
  claim if index == game.house.player { not result.is_suspect }
  claim if result.shaft is :no_shaft {
    not game.house.has_shaft(index) and result.interior is not none
  }

  claim if result.shaft is :in_doubt { game.house.has_shaft(index) }
  claim if result.shaft is :drives(name) {
    game.house.has_shaft(index) and name == game.house.rooms[index + 1].name
  }

  shown = game.house.rooms[index]
  Tile {
    name: shown.name,
    interior: if game.shown_dial(index) is some(dial) {
      some(Interior { room: shown, dial, has_notebook: game.house.holds_notebook(index) })
    } else {
      none
    },
    standing: standing(game, index),
    is_suspect: game.chart.is_suspect(index),
    shaft: shaft_mark(game, index),
  }
}

fn standing(game: Game, index: Size) -> Standing {
  if index == game.house.player { return :here }
  if game.chart.last_seen[index] is none { return :unseen }
  if game.chart.is_tracked(index) { return :traced }
  if chart.is_in_sight(game.house, index) { :in_sight } else { :remembered }
}

fn shaft_mark(game: Game, index: Size) -> ShaftMark {
  match game.chart.leads[index] {
    :unheard => :unheard
    :no_shaft => :no_shaft
    :suspects([only]) => :drives(game.house.rooms[only].name)
    :suspects(_) => :in_doubt
  }
}

// A room that's out of sight has the same tile however it has really turned, unless it has been
// both seen and traced. The two games may differ in every dial and every shaft.
pub proof fn hidden_turns_are_not_shown(a: Game, b: Game, index: Size) {
  require a.chart == b.chart and a.house.rooms == b.house.rooms and index < a.house.rooms.size
  require a.house.holds_notebook(index) == b.house.holds_notebook(index)
  require not chart.is_in_sight(a.house, index) and not chart.is_in_sight(b.house, index)
  require a.chart.last_seen[index] is none or not a.chart.is_tracked(index)

  claim Tile(a, index) == Tile(b, index)
}
