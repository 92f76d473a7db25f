// One visit to a house: where the player has walked, and what they've learned on the way.
import ./chart { Chart }
import ./house { House, Refusal, Step }
import ./room { Side }

// What came of the player's latest action.
pub type News = arrived | walked(Step) | refused(Side, Refusal) | wound_back

pub type Game {
  pub readonly house: House,
  pub readonly chart: Chart,
  pub readonly trail: List<Step> = [],
  pub readonly news: News = :arrived,
}

pub fn Game.new(house: House) -> Game { Game { house, chart: Chart(house) } }

// The game is over once the player is in the attic.
pub fn Game.walk(edit self, side: Side) {
  if @house.is_won() { return }
  step = @house.step(side) catch refusal {
    @news = :refused(side, refusal)
    return
  }

  @trail.push(step)
  @chart.look_around(@house, step.from)
  @news = :walked(step)
}

// The house forgets the latest step, but the player remembers what they saw.
pub fn Game.wind_back(edit self) {
  step = @trail.pop() else return
  @house.wind_back(step)
  @chart.look_around(@house, step.from)
  @news = :wound_back
}

pub fn Game.restart(edit self) {
  while not @trail.is_empty() { @wind_back() }
  @news = :arrived
}
