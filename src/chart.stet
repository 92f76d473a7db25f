// What the player knows of the house. The map is drawn from this.
import bytes { Bytes }
import ./house { House, Step }
import ./odometer { Dial }
import ./room { Side }

// What's known of the shaft that leaves a room. A link is established when one suspect is left.
pub type Lead = unheard | no_shaft | suspects(List<Size>)

pub type Chart { pub readonly last_seen: List<Dial?>, pub readonly leads: List<Lead> }

// One that has been read is only played once it `fits`.
pub Chart is Bytes

// Where a rumble seems to come from. `east` and `south` are each -1, 0 or 1.
pub data Sound { east: Int, south: Int, is_far: Bool }

// A room that's more steps away than this sounds far off.
const earshot = 2

// Says that a lead is right about the shaft that leaves this room.
pub spec fn is_true(lead: Lead, house: House, source: Size) -> Bool {
  match lead {
    :unheard => true
    :no_shaft => not house.has_shaft(source)
    :suspects(rooms) => house.has_shaft(source) and rooms.has(source + 1)
  }
}

pub spec fn is_chart_of(chart: Chart, house: House) -> Bool {
  chart.last_seen.size == house.rooms.size
    and chart.leads.size == house.rooms.size
    and every i in 0..house.rooms.size {
      is_true(chart.leads[i], house, i)
        and if chart.leads[i] is :no_shaft { chart.last_seen[i] is not none }
    }
}

spec fn lists_true_rooms(chart: Chart) -> Bool {
  every source in 0..chart.leads.size {
    if chart.leads[source] is :suspects(rooms) { rooms.has(source + 1) }
  }
}

// Says that another room's link drives the suspect, or that links lead from it to the shaft's own
// room. A real link ends in the next room of the list, so those are the links of the rooms between.
spec fn is_ruled_out(chart: Chart, source: Size, suspect: Size) -> Bool {
  (any other in 0..chart.leads.size { other != source and chart.link_from(other) == suspect })
    or (suspect < source < chart.leads.size
      and every i in suspect..source { chart.link_from(i) is not none })
}

pub spec fn lists_nothing_ruled_out(chart: Chart) -> Bool {
  every source in 0..chart.leads.size {
    if chart.leads[source] is :suspects(rooms) {
      every suspect in rooms { not is_ruled_out(chart, source, suspect) }
    }
  }
}

// Says that no list of suspects has grown, and that the other leads are as they were.
pub spec fn has_only_narrowed(before: Chart, after: Chart) -> Bool {
  after.leads.size == before.leads.size and every source in 0..before.leads.size {
    if before.leads[source] is :suspects(earlier) {
      after.leads[source] is :suspects(rooms)
        and rooms.size <= earlier.size
        and every suspect in rooms { earlier.has(suspect) }
    } else {
      after.leads[source] == before.leads[source]
    }
  }
}

// Says that each suspect that has gone is one that the links now rule out.
spec fn has_only_lost_ruled_out(before: Chart, after: Chart) -> Bool {
  after.leads.size == before.leads.size and every source in 0..before.leads.size {
    if before.leads[source] is :suspects(earlier) and after.leads[source] is :suspects(rooms) {
      every suspect in earlier { rooms.has(suspect) or is_ruled_out(after, source, suspect) }
    }
  }
}

// The player can see the stair and the attic from the garden, before going in.
pub fn Chart.new(house: House) -> Chart {
  claim is_chart_of(result, house)
  claim every lead in result.leads { lead is :unheard }

  var chart = Chart {
    last_seen: List.filled_by(house.rooms.size, index => {
      if house.rooms[index].name is :stair | :attic { some(house.dial(index)) } else { none }
    }),
    leads: List.filled(house.rooms.size, Lead.unheard),
  }

  chart.look_around(house, house.player)
  chart
}

// Returns whether a chart that was kept is true of this house, and up to date with where the player
// stands in it.
pub fn Chart.fits(self, house: House) -> Bool {
  claim if result {
    is_chart_of(self, house) and lists_nothing_ruled_out(self) and not @is_suspect(house.player)
  }

  count = house.rooms.size
  if @last_seen.size != count or @leads.size != count { return false }
  (every index in 0..count { @fits_room(house, index) })
    and not @is_suspect(house.player)
    and every source in 0..count { @narrowed_by_links(source) == @leads[source] }
}

fn Chart.fits_room(self, house: House, index: Size) -> Bool {
  if is_in_sight(house, index) and @last_seen[index] != house.dial(index) { return false }
  match @leads[index] {
    :unheard => true
    :no_shaft => not house.has_shaft(index) and @last_seen[index] is not none
    :suspects(rooms) => house.has_shaft(index)
      and rooms.has(index + 1)
      and rooms.all(suspect => suspect < house.rooms.size)
  }
}

spec fn looks_into(house: House, side: Side, index: Size) -> Bool {
  index < house.rooms.size
    and house.rooms[index].place.column == house.rooms[house.player].place.column + side.columns
    and house.rooms[index].place.row == house.rooms[house.player].place.row + side.rows
    and house.has_door(house.player, side)
    and house.has_door(index, side.opposite())
}

pub spec fn can_see(house: House, index: Size) -> Bool {
  index == house.player
    or looks_into(house, :north, index)
    or looks_into(house, :east, index)
    or looks_into(house, :south, index)
    or looks_into(house, :west, index)
}

// The player sees the room that they're in, and through any two doors that meet, locked or not.
pub fn is_in_sight(house: House, index: Size) -> Bool {
  claim result == can_see(house, index)

  index == house.player or Side.all.any(side => house.doors_meet(side, index))
}

// Notes the rooms that are in sight, and the one that the player has just left and watched turn.
pub fn Chart.look_around(edit self, house: House, just_left: Size) {
  require @last_seen.size == house.rooms.size

  claim @leads == old @leads and @last_seen.size == house.rooms.size
  claim every i in 0..house.rooms.size {
    @last_seen[i]
      == if i == just_left or can_see(house, i) { some(house.dial(i)) } else { (old @last_seen)[i] }
  }

  for index in 0..house.rooms.size {
    if index == just_left or is_in_sight(house, index) { @last_seen[index] = house.dial(index) }
  }
}

// Returns what the player hears when this room turns.
pub fn sound_of(house: House, index: Size) -> Sound {
  (here, there) = (house.rooms[house.player].place, house.rooms[index].place)
  (east, south) = (there.column - here.column, there.row - here.row)
  Sound { east: east.sign(), south: south.sign(), is_far: east.abs() + south.abs() > earshot }
}

// Learns from the ripple of the step just taken. A rumble is only a clue if the player knows which
// room set it off, so this stops at the first link that isn't established.
pub fn Chart.listen(edit self, house: House, step: Step) {
  proved require is_chart_of(self, house)
  proved require house.has_just_rippled(step)

  claim is_chart_of(self, house) and @last_seen == old @last_seen

  for source in step.from..step.last_turned {
    @leads[source] = narrowed_by_sound(@leads[source], house, source)
    if @link_from(source) is none { return }
  }

  // Silence is only a clue if the player can tell that the room came full circle.
  last = step.last_turned
  if @last_seen[last] is not none and house.dial(last) == 0 { @leads[last] = :no_shaft }
}

spec fn may_be_driven(lead: Lead, source: Size, index: Int) -> Bool {
  if lead is :suspects(rooms) { rooms.has(index) } else { index != source }
}

fn narrowed_by_sound(lead: Lead, house: House, source: Size) -> Lead {
  proved require source < house.rooms.size
  proved require house.has_shaft(source) and is_true(lead, house, source)

  claim is_true(result, house, source)

  // A room is a suspect just when it was one before, and sounds like the rumble.
  claim result is :suspects(left) and every i in 0..house.rooms.size {
    left.has(i)
      == (may_be_driven(lead, source, i) and sound_of(house, i) == sound_of(house, source + 1))
  }

  heard = sound_of(house, source + 1)
  var rooms = List<Size>()
  for index in 0..house.rooms.size {
    invariant every i in 0..house.rooms.size {
      rooms.has(i) == (i < index and may_be_driven(lead, source, i) and sound_of(house, i) == heard)
    }

    is_suspect = if lead is :suspects(earlier) { earlier.has(index) } else { index != source }
    if is_suspect and sound_of(house, index) == heard { rooms.push(index) }
  }

  :suspects(rooms)
}

// A shaft that has rumbled goes on humming under the room that it drives. So standing in a suspect
// settles whether it's the one.
pub fn Chart.feel_floor(edit self, house: House) {
  proved require is_chart_of(self, house)

  claim is_chart_of(self, house) and @last_seen == old @last_seen
  claim has_only_narrowed(old self, self) and not @is_suspect(house.player)

  for source in 0..@leads.size {
    :suspects(rooms) = @leads[source] else continue
    is_humming = source + 1 == house.player
    @leads[source] = :suspects(
      if is_humming { [house.player] } else { rooms.filter(index => index != house.player) }
    )
  }
}

// Strikes off each suspect that the established links rule out. A list that's left with one room is
// a link, which may rule out more.
pub fn Chart.strike_off(edit self) {
  proved require lists_true_rooms(self)

  claim lists_true_rooms(self) and @last_seen == old @last_seen
  claim has_only_narrowed(old self, self) and lists_nothing_ruled_out(self)
  claim has_only_lost_ruled_out(old self, self)
  claim terminates

  loop {
    decreases @leads.sum(lead => suspect_count(lead))
    invariant lists_true_rooms(self) and @last_seen == old @last_seen

    // A link is never lost, so a room that one round rules out stays ruled out.
    invariant has_only_narrowed(old self, self) and has_only_lost_ruled_out(old self, self)

    leads = List.filled_by(@leads.size, source => @narrowed_by_links(source))
    if leads == @leads { return }
    @leads = leads
  }
}

spec fn suspect_count(lead: Lead) -> Int {
  if lead is :suspects(rooms) { rooms.size } else { 0 }
}

fn Chart.narrowed_by_links(self, source: Size) -> Lead {
  proved require lists_true_rooms(self) and source < @leads.size

  claim if @leads[source] is :suspects(rooms) {
    result is :suspects(left) and (left == rooms or left.size < rooms.size) and every i: Size {
      left.has(i) == (rooms.has(i) and not is_ruled_out(self, source, i))
    }
  } else {
    result == @leads[source]
  }

  :suspects(rooms) = @leads[source] else return @leads[source]
  :suspects(rooms.filter(index => not @rules_out(source, index)))
}

// No room has two drivers, and shafts never loop.
fn Chart.rules_out(self, source: Size, suspect: Size) -> Bool {
  proved require lists_true_rooms(self) and source < @leads.size

  claim result == is_ruled_out(self, source, suspect)

  (@is_tracked(suspect) and @link_from(source) != suspect) or @leads_to(suspect, source)
}

// Returns whether one or more established links lead from one room to the other.
fn Chart.leads_to(self, from: Size, to: Size) -> Bool {
  proved require lists_true_rooms(self) and to < @leads.size

  claim result == (from < to and every i in from..to { @link_from(i) is not none })
  decreases @leads.size - from

  next = @link_from(from) else return false
  next == to or @leads_to(next, to)
}

// Returns the room that this one drives, if that link is established.
pub fn Chart.link_from(self, source: Size) -> Size? {
  if @leads[source] is :suspects([only]) { some(only) } else { none }
}

// Returns the rooms whose link has been established since the chart was `before`.
pub fn Chart.links_since(self, before: Chart) -> List<Size> {
  var sources = List<Size>()
  for source in 0..@leads.size {
    if before.link_from(source) != @link_from(source) { sources.push(source) }
  }

  sources
}

// Returns whether the rumble of room `turned` sounds as if it came from room `index`. A shaft that
// the player has traced can't be mistaken.
pub fn Chart.sounds_like(self, house: House, turned: Size, index: Size) -> Bool {
  if @is_tracked(turned) {
    index == turned
  } else {
    sound_of(house, index) == sound_of(house, turned)
  }
}

// Returns whether this room is one of several that a rumble may have come from.
pub fn Chart.is_suspect(self, index: Size) -> Bool {
  @leads.any(lead => lead is :suspects(rooms) and rooms.size > 1 and rooms.has(index))
}

// Returns whether the player has established the link that drives this room.
pub fn Chart.is_tracked(self, index: Size) -> Bool {
  @leads.any(lead => lead is :suspects([only]) and only == index)
}
