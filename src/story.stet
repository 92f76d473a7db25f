// The words that tell the player what has happened, and the pages of the inventor's notebooks.
import ./chart { Sound }
import ./game { Game }
import ./guide { Tip }
import ./house { House, Refusal, Step }
import ./room { Side }

// `brief` is for news whose full story has no room under the map. It gives every rumble, but only
// counts the new links, which the ledger lists.
pub type Telling = full | brief

pub fn narration(game: Game, telling: Telling = :full) -> Text {
  var sentences: List<Text> = match game.news {
    :arrived(new_links) => [arrival(game.house)] + links_found(game.house, new_links, telling)
    :walked(step, new_links) => if game.house.is_won() {
      return ending(game)
    } else {
      [turning(game, step, telling)] + links_found(game.house, new_links, telling)
    }
    :refused(side, refusal) => [refused(game.house, side, refusal)]
    :wound_back(new_links) => ["The house winds back a step. You remember what you learned."]
      + links_found(game.house, new_links, telling)
    :nothing_ahead => ["There's no step to take again."]
    :advised(tip) => [advice(tip)]
    :returned => if game.house.is_won() {
      return ending(game)
    } else {
      ["You're back in the {game.house.title(game.house.player)}."]
    }
  }

  if game.house.is_stuck() { sentences.push("You're shut in. Press u to wind back.") }
  sentences.join(" ")
}

fn arrival(house: House) -> Text {
  "You stand in the {house.title(house.player)}. Gears tick under the floor."
}

fn turning(game: Game, step: Step, telling: Telling) -> Text {
  left = game.house.title(step.from)
  if game.house.dial(step.from) != 0 { return "The {left} turns behind you." }
  if step.last_turned == step.from { return "The {left} comes full circle, in silence." }

  rumbles =
    List.filled_by(step.last_turned - step.from, i => rumble(game, step.from + i + 1, telling))
  match telling {
    :full => "The {left} comes full circle. You hear a rumble {rumbles.join(", then ")}."
    :brief => "The {left} comes full circle. Rumbles: {rumbles.join(", ")}."
  }
}

// The player knows a shaft that they've traced by its sound.
fn rumble(game: Game, turned: Size, telling: Telling) -> Text {
  if game.chart.is_tracked(turned) and turned != game.house.player {
    title = game.house.title(turned)
    return if telling is :full { "from the {title}" } else { "the {title}" }
  }

  bearing(chart.sound_of(game.house, turned), telling)
}

fn bearing(sound: Sound, telling: Telling) -> Text {
  parts = [["north", "", "south"][sound.south + 1], ["west", "", "east"][sound.east + 1]]
  direction = parts.filter(part => not part.is_empty()).join("-")
  if direction.is_empty() { return "under your feet" }
  "{distance(sound.is_far, telling)} {direction}"
}

table distance(is_far: Bool, telling: Telling) -> Str {
  true  | :full  => "far to the"
  true  | :brief => "far"
  false | :full  => "close by to the"
  false | :brief => "close"
}

// These are sorted by name, since the rooms' own order would say which are in the long ripple.
fn links_found(house: House, sources: [Size], telling: Telling) -> List<Text> {
  if telling is :brief and sources.size > 1 { return ["You've traced {sources.size} shafts!"] }
  sources
    .map(source => "So the {house.title(source)} drives the {house.title(source + 1)}!")
    .sorted()
}

fn refused(house: House, side: Side, refusal: Refusal) -> Text {
  match refusal {
    :no_door => "This room has no door to the {side.name} just now."
    :outside => "The {side.name} door opens on the outer wall."
    :blocked => "The {side.name} door opens on the next room's blank wall."
    :locked => "The attic's lock wants {house.notebooks_left().with_noun("more notebook", "more notebooks")}."
  }
}

fn advice(tip: Tip) -> Text {
  words = match tip {
    :go(side, steps) =>
      "Go {side.name}. You could be up here in {steps.with_noun("step", "steps")}."
    :dead_end => "There's no way up from there. Wind back."
    :off_tour => "I can't see a way from there. Wind back, and ask again."
  }

  "A voice in the speaking tube: \"{words}\""
}

// The ripple that won is revealed, since the player may not have traced all of it.
fn ending(game: Game) -> Text {
  ripple = List.filled_by(stair_of(game.house) + 1, index => "{game.house.title(index)}")
  [
    "The attic! She looks up from her bench.",
    "\"{game.trail.size} steps,\" she says, \"and I felt it all go over: {ripple.join(" → ")}.",
    "Shall I build you another?\" Press n if so.",
  ].join(" ")
}

// The rooms of the long ripple come first in a house, then the stair, and then any spare shafts.
fn stair_of(house: House) -> Size {
  house.rooms.find_where(each => each.name is :stair) else panic("a house has a stair")
}

// The pages that the player has read. They come in this order, whichever notebook is found first.
pub fn pages(game: Game) -> List<Text> {
  List.filled_by(game.pages_read(), number => page(game.house, number))
}

fn page(house: House, number: Size) -> Text {
  stair = stair_of(house)
  match number {
    0 => "I gave the Stair just one door. Come in from the west, and it must turn on that very step, with you inside, to face the attic."
    1 => "The long ripple starts in the {house.title(0)} and runs down {stair} shafts to the Stair. Pace every room on its way up to ●●● first. One turn more spends it too soon."
    2 => "Oiled the {house.title(2)} again. The long ripple passes through it, and I will not have it squeak."
    3 => "The shaft from the {house.title(stair + 1)} has nothing to do with the attic. I built it because I like the noise."
    else => "If you have come this far, mind the {house.title(stair - 1)}. It is the last room before the Stair. The kettle is on."
  }
}
