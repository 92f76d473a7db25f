// One visit to a house: where the player has walked, and what they've learned on the way. This
// file has the play itself.
import ./chart { Chart }
import ./guide { Tip }
import ./house { House, Leg, Refusal, Step, is_sound }
import ./odometer { Dial }
import ./room { Room, Side }

part game_visits, game_lemmas

// What came of the player's latest action. `new_links` has the rooms whose link it established.
pub type News =
  | arrived(new_links: List<Size>)
  | walked(Step, new_links: List<Size>)
  | refused(Side, Refusal)
  | wound_back(new_links: List<Size>)
  | nothing_ahead
  | advised(Tip)
  | returned

// The steps on the trail and then those ahead, each as it was when the player took it.
type Route { legs: ProofOnly<List<Leg>> = proof_only([]) }

// Only proofs can read a route, so it has no say in whether two games are equal.
Route is Equal {
  fn equals(self, _other: Route) -> Bool { true }
}

pub type Game {
  pub readonly house: House,
  pub readonly chart: Chart,
  pub readonly trail: List<Step> = [],
  // The steps that were wound back. It's a stack, so the first to take again is its last.
  pub readonly ahead: List<Side> = [],
  // The rooms whose notebook the player has ever held, since winding back doesn't unread a page.
  pub readonly notebooks_found: Set<Size> = Set(),
  // The shortest trail on which the player has reached the attic.
  pub readonly best: List<Side>? = none,
  pub readonly news: News = :arrived([]),
  route: Route = Route {},
}
  // The trail and the steps ahead are one walk, which passes through the house as it now stands.
  claim is_walk(@route.legs) and @route.legs.size == @trail.size + @ahead.size
  claim every i in 0..@trail.size { @trail[i] == @route.legs[i].step }
  claim every i in 0..@ahead.size { @ahead[i] == @route.legs[@route.legs.size - 1 - i].step.side }
  claim passes_through(@route.legs, @trail.size, @house)
  // Nothing that the player has worked out about a shaft is false.
  claim chart.is_chart_of(@chart, @house)
  // No list has a suspect that the established links rule out.
  claim chart.lists_nothing_ruled_out(@chart)
  // The player never stands in a room that's in doubt.
  claim not @chart.is_suspect(@house.player)
  claim every index in @notebooks_found {
    index < @house.rooms.size and @house.rooms[index].has_notebook
  }
  // A best is never lost, and never gets worse.
  claim every method {
    if old @best is some(earlier) { @best is some(best) and best.size <= earlier.size }
  }

spec fn is_walk(legs: [Leg]) -> Bool {
  (every i in 0..legs.size { is_sound(legs[i]) })
    and every i in 1..legs.size { legs[i - 1].after == legs[i].before }
}

// Says that this is the house after that many of the steps.
spec fn passes_through(legs: [Leg], steps: Int, house: House) -> Bool {
  0 <= steps <= legs.size
    and (steps == 0 or legs[steps - 1].after == house)
    and (steps == legs.size or legs[steps].before == house)
}

pub fn Game.new(house: House) -> Game { Game { house, chart: Chart(house) } }

// Each different notebook opens one page.
pub fn Game.pages_read(self) -> Size { @notebooks_found.size }

// Returns the dial that the map shows for a room, or none if the room has never been seen.
pub fn Game.shown_dial(self, index: Size) -> Dial? {
  require index < @house.rooms.size

  claim result
    == if @chart.last_seen[index] is not none
        and index > 0
        and @chart.link_from(index - 1) == index {
          some(@house.dial(index))
        } else {
          @chart.last_seen[index]
        }

  seen = try @chart.last_seen[index]
  if @chart.is_tracked(index) { @house.dial(index) } else { seen }
}

// Says that the chart has noted the player's room, those through two doors that meet and
// `just_left`, and has the rest as they were.
spec fn has_noted(before: Game, after: Game, just_left: Size) -> Bool {
  house = after.house
  before.house.rooms.size == house.rooms.size and every i in 0..house.rooms.size {
    is_seen = i == just_left or chart.can_see(house, i)
    after.chart.last_seen[i]
      == if is_seen { some(house.dial(i)) } else { before.chart.last_seen[i] }
  }
}

// The game is over once the player is in the attic.
pub fn Game.walk(edit self, side: Side) {
  claim if not (old @house).is_won() and (old @house).way(side) is :open(to) {
    @house.player == to
      and @trail.size == (old @trail).size + 1
      and has_noted(old self, self, old @house.player)
  } else {
    @house == old @house and @chart == old @chart and @trail == old @trail
  }

  // A notebook is found just when the player walks into its room.
  claim every index in 0..@house.rooms.size {
    has_entered = @trail.size > (old @trail).size and index == @house.player
    @notebooks_found.has(index)
      == ((old @notebooks_found).has(index) or (has_entered and @house.rooms[index].has_notebook))
  }

  // The best is replaced just when the player reaches the attic in fewer steps, and by that trail.
  claim if not (old @house).is_won()
      and @house.is_won()
      and not (old @best is some(earlier) and earlier.size <= @trail.size) {
    @best == @trail.map(step => step.side)
  } else {
    @best == old @best
  }

  // The first step ahead leaves the rest, any other drops them all, and a refusal drops nothing.
  claim if @trail.size == (old @trail).size {
    @ahead == old @ahead and @route.legs == old @route.legs
  } else if (old @ahead).last() == side {
    @ahead + [side] == old @ahead and @route.legs == old @route.legs
  } else {
    @ahead.is_empty()
  }

  // The route only ever gains the step that's being taken.
  claim if @trail.size > (old @trail).size {
    at = (old @trail).size
    @trail == old @trail + [@route.legs[at].step]
      and @route.legs[..at] == (old @route.legs)[..at]
      and @route.legs[at].before == old @house
      and @route.legs[at].step.side == side
  }

  if @house.is_won() { return }
  spec left = @house
  step = @house.step(side) catch refusal {
    @news = :refused(side, refusal)
    return
  }

  before = copy @chart
  if @ahead.pop() != side {
    @ahead.clear()
    @route.legs =
      proof_only(@route.legs[..@trail.size] + [Leg { before: left, step, after: @house }])
  }

  @trail.push(step)
  @chart.look_around(@house, step.from)
  @chart.listen(@house, step)
  @chart.feel_floor(@house)
  @chart.strike_off()
  if @house.rooms[step.to].has_notebook { @notebooks_found.add(step.to) }
  if @house.is_won() { @best = shorter(@best, @sides_walked()) }
  @news = :walked(step, @chart.links_since(before))
}

fn Game.sides_walked(self) -> List<Side> { @trail.map(step => step.side) }

fn shorter(take best: List<Side>?, take walk: List<Side>) -> List<Side> {
  if best is some(earlier) and earlier.size <= walk.size { earlier } else { walk }
}

// Takes the first step ahead.
pub fn Game.redo(edit self) {
  // It's never refused, and is a step that was taken from this very house, with the same outcome.
  claim if (old @ahead).last() is some(side) {
    taken = (old @route.legs)[(old @trail).size]
    taken.before == old @house
      and taken.after == @house
      and taken.step.side == side
      and @trail == old @trail + [taken.step]
      and @ahead + [side] == old @ahead
  } else {
    identical(self, Game { ..old self, news: @news })
  }

  claim @route.legs == old @route.legs

  if @house.is_won() { return }
  if @ahead.last() is some(side) { @walk(side) } else { @news = :nothing_ahead }
}

// The house forgets the latest step, but the player remembers what they saw, and learns from the
// room that they're back in.
pub fn Game.wind_back(edit self) {
  claim @notebooks_found == old @notebooks_found and @best == old @best
  claim every source in 0..@house.rooms.size {
    if (old @chart).link_from(source) is some(target) { @chart.link_from(source) == target }
  }

  claim if not (old @trail).is_empty() { has_noted(old self, self, @house.player) }

  // The step goes in front of those ahead, and the house is as it was before that step.
  claim @route.legs == old @route.legs
  claim if (old @trail).last() is some(step) {
    @trail + [step] == old @trail
      and @ahead == old @ahead + [step.side]
      and @house == @route.legs[@trail.size].before
  } else {
    identical(self, old self)
  }

  step = @trail.pop() else return
  before = copy @chart
  @ahead.push(step.side)
  @house.wind_back(step)
  @chart.look_around(@house, step.from)
  @chart.feel_floor(@house)
  @chart.strike_off()
  @news = :wound_back(@chart.links_since(before))
}

pub fn Game.restart(edit self) {
  claim @notebooks_found == old @notebooks_found and @best == old @best

  // The whole trail goes in front of the steps ahead.
  claim @trail.is_empty() and @route.legs == old @route.legs
  claim @ahead == old @ahead + (old @trail).map(step => step.side).reversed()

  before = copy @chart
  while not @trail.is_empty() { @wind_back() }
  @news = :arrived(@chart.links_since(before))
}

pub fn Game.ask_for_tip(edit self, tour: [Side]) {
  if not @house.is_won() { @news = :advised(guide.tip(@house, @trail, tour)) }
}
