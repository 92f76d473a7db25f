// What follows from the claims in game.stet. The program never calls any of this.
part of game

// There are as many pages as notebooks once they've all been found, together or not.
pub proof fn every_page_opens(game: Game) {
  require every index in 0..game.house.rooms.size {
    if game.house.rooms[index].has_notebook { game.notebooks_found.has(index) }
  }

  claim game.pages_read() == game.house.notebook_count()

  spec found = game.notebooks_found.keys()
  spec hidden = rooms_with_notebooks(game.house.rooms)
  pigeonhole(found, index => Int(index), hidden)
  pigeonhole(hidden, index => index, found.map(index => Int(index)))
}

spec fn rooms_with_notebooks(rooms: [Room]) -> [Int] {
  claim result.size == rooms.count(each => each.has_notebook)
  claim every i: Int {
    result.has(i) == (0 <= i < rooms.size and rooms[i].has_notebook)
  }

  claim result.all_distinct(index => index)

  last = rooms.last() else return []
  earlier = rooms_with_notebooks(rooms[..rooms.size - 1])
  if last.has_notebook { earlier + [rooms.size - 1] } else { earlier }
}

// An established link is a real shaft, and ends in the room that the map says.
pub proof fn links_are_real(game: Game, source: Size) {
  require source < game.house.rooms.size

  claim if game.chart.link_from(source) is some(target) {
    game.house.has_shaft(source) and target == source + 1
  }
}

// This is here for its claim: winding a step back and taking it again leaves the house, the trail
// and the steps ahead exactly as they were.
pub fn redoing_is_exact(before: Game) -> Bool {
  claim result

  if before.trail.is_empty() { return true }
  var game = copy before
  game.wind_back()
  game.redo()
  game.house == before.house and game.trail == before.trail and game.ahead == before.ahead
}
