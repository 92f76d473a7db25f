import ./game
import ./odometer { Odometer, Setting }
import ./room { Place, Room }

// Rooms with four doors each, at these columns and rows. The first drives the second, which drives
// the third, and both stand at three. The player is in the first.
fn house_at(places: [(Int, Int)]) -> House {
  rooms = places.map(((column, row)) => Room {
    name: :study,
    place: Place { column, row },
    doors: [true; 4],
  })

  settings = List.filled_by(places.size, i => Setting { dial: 3, has_shaft: i < 2 })
  House(rooms, Odometer(settings), 0)
}

fn leads_after(places: [(Int, Int)], sides: [Side]) -> List<Lead> {
  var visit = game.Game(house_at(places))
  for side in sides { visit.walk(side) }
  visit.chart.leads
}

//     0 3 4 5
//         1 6 2
const distinct_sounds = [(0, 0), (2, 1), (4, 1), (1, 0), (2, 0), (3, 0), (3, 1)]

test "a sound has a direction, and is near or far" {
  house = house_at(distinct_sounds)
  expect sound_of(house, 0) == Sound { east: 0, south: 0, is_far: false }
  expect sound_of(house, 4) == Sound { east: 1, south: 0, is_far: false }
  expect sound_of(house, 1) == Sound { east: 1, south: 1, is_far: true }
}

// Room 1 is moved so that it sounds like rooms 2 and 6.
const alike_sounds = [(0, 0), (4, 1), (5, 1), (1, 0), (2, 0), (3, 0), (3, 1)]

test "one ripple can establish one link after another" {
  leads = leads_after(distinct_sounds, [:east])
  expect leads[0] == :suspects([1]) and leads[1] == :suspects([2, 6])
}

test "a rumble is no clue while the room that set it off is in doubt" {
  leads = leads_after(alike_sounds, [:east])
  expect leads[0] == :suspects([1, 2, 6]) and leads[1] is :unheard
}

test "walking into a suspect clears it or convicts it" {
  expect leads_after(alike_sounds, [:east, :east, :east, :south])[0] == :suspects([1, 2])
  expect leads_after(alike_sounds, [:east, :east, :east, :south, :east])[0] == :suspects([1])
}

test "hearing a shaft again from another room narrows it down" {
  //     0 3
  //     4     1
  //           2
  var visit = game.Game(house_at([(0, 0), (3, 1), (3, 2), (1, 0), (0, 1)]))
  visit.walk(:east)
  expect visit.chart.leads[0] == :suspects([1, 2])
  visit.wind_back()
  visit.walk(:south)
  expect visit.chart.link_from(0) == 1
}

// Returns the leads that are left, given each room's suspects. An empty list is a shaft not heard.
fn struck(suspects: [List<Size>]) -> List<List<Size>> {
  var chart = Chart {
    last_seen: List.filled(suspects.size, none),
    leads: suspects.map(rooms => if rooms.is_empty() { Lead.unheard } else { :suspects(rooms) }),
  }

  chart.strike_off()
  chart.leads.map(lead => if lead is :suspects(rooms) { rooms } else { [] })
}

test "striking off goes on until nothing changes, whichever way it spreads" {
  expect struck([[1], [0, 2], [1, 3], [2, 4], []]) == [[1], [2], [3], [4], []]
  expect struck([[1, 2], [2, 3], [3, 4], [4], []]) == [[1], [2], [3], [4], []]
}

// Room 0 drives 1, which drives 2, and room 3 drives 4. Rooms 1 and 4 sound different from room 0,
// but alike from room 5.
//
//           5     2
//     4   3 0
//     1
test "a link that striking off establishes makes no clue of the same step's later rumbles" {
  rooms = house_at([(3, 1), (0, 2), (6, 0), (2, 1), (0, 1), (3, 0)]).rooms
  settings = List.filled_by(rooms.size, i => Setting { dial: 3, has_shaft: i is 0 | 1 | 3 })
  var visit = game.Game(House(rooms, Odometer(settings), 3))
  visit.walk(:east)
  expect visit.chart.link_from(3) == 4
  visit.walk(:north)
  expect visit.chart.link_from(0) == 1 and visit.chart.leads[1] is :unheard

  // The next time that it's heard, the link is already there.
  visit.wind_back()
  visit.walk(:north)
  expect visit.chart.link_from(1) == 2
}

test "striking off makes no deduction beyond its two rules" {
  // Rooms 0 and 2 have to drive rooms 1 and 3 between them, but that doesn't settle room 4's shaft.
  lists: List<List<Size>> = [[1, 3], [], [1, 3], [], [1, 3, 5], []]
  expect struck(lists) == lists
}

test "a kept chart doesn't fit if it's false, or lists a room that it can't" {
  var visit = game.Game(house_at(distinct_sounds))
  visit.walk(:east)
  var kept = copy visit.chart
  expect kept.fits(visit.house)

  (source, lead) = each(
    (0, Lead.no_shaft),
    (1, :suspects([])),
    (1, :suspects([6])),
    (1, :suspects([2, 7])),
    (1, :suspects([2, 3])),  // The player's own room
    (1, :suspects([0, 2])),  // A loop
    (2, :suspects([3])),
    (6, :no_shaft),  // A room that hasn't been seen
  )
  kept.leads[source] = lead
  expect not kept.fits(visit.house)
}
