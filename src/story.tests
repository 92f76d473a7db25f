import ./builder { Plan }
import ./model { Model, World }
import ./samples { far_shaft_house, small_house, small_tour }

fn told(house: House, sides: [Side], telling: Telling = :full) -> Text {
  var game = Game(house)
  for side in sides { game.walk(side) }
  narration(game, telling)
}

test "a step is told with what was heard" {
  expect told(small_house(), [:west]) == "The Study turns behind you."
  expect told(far_shaft_house(), [:east])
    == "The Kitchen comes full circle. You hear a rumble far to the south-east."
  expect told(small_house(), small_tour[..3])
    == "The Kitchen comes full circle. You hear a rumble from the Library, then under your feet."
      + " So the Kitchen drives the Library! So the Library drives the Stair!"
  expect told(small_house(), [:west, :east, :west, :east, :west, :east, :west])
    == "The Study comes full circle, in silence."
}

test "a brief telling keeps every rumble, and counts the links" {
  expect told(far_shaft_house(), [:east], :brief)
    == "The Kitchen comes full circle. Rumbles: far south-east."
  expect told(small_house(), small_tour[..3], :brief)
    == "The Kitchen comes full circle. Rumbles: the Library, under your feet. You've traced 2 shafts!"
}

test "a restart settles the rooms that it passes through, and tells of every new link" {
  var game = Game(builder.build(:manor, 11).start)
  for side in [Side.west, :east, :west, :west, :east, :east, :south, :south, :west, :north, :west] {
    game.walk(side)
  }

  game.restart()
  expect narration(game).ends_with(
    "under the floor. So the Darkroom drives the Hothouse! So the Nursery drives the Ballroom!"
  )
  expect narration(game, :brief).ends_with("under the floor. You've traced 2 shafts!")
}

test "a refusal says why" {
  expect told(small_house(), [:south]) == "The south door opens on the outer wall."
  expect told(small_house(), [:east]) == "The east door opens on the next room's blank wall."
  expect told(small_house(has_notebook_in_vault: true), small_tour)
    == "The attic's lock wants 1 more notebook. You're shut in. Press u to wind back."
}

test advice {
  :go(:west, 4) => "A voice in the speaking tube: \"Go west. You could be up here in 4 steps.\""
  :dead_end     => "A voice in the speaking tube: \"There's no way up from there. Wind back.\""
  :off_tour     => "A voice in the speaking tube: \"I can't see a way from there. Wind back, and ask again.\""
}

test "the attic ends the story" {
  words = told(small_house(), small_tour)
  expect words.contains("\"4 steps,\"") and words.contains("Kitchen → Library → Stair.")
}

test "each notebook has its own page, which stays read after a restart" {
  plan = each(Plan.all)
  puzzle = builder.build(plan, 1)
  var game = Game(puzzle.start)
  expect pages(game).is_empty()
  for side in puzzle.tour { game.walk(side) }
  game.restart()
  expect Set.of(pages(game)).size == plan.notebooks
}

// Returns the titles of the rooms that turn, in order, as the tour steps onto the stair.
fn long_ripple(puzzle: builder.Puzzle) -> List<Text> {
  var world = World(puzzle.start)
  ripples = puzzle.tour.map(side => world.walk(side))
  ripples[ripples.size - 2].map(index => world.rooms[index].title)
}

fn rooms_named(words: Str) -> List<Text> {
  titles = room.Name.all.filter(name => name is not :stair | :attic).map(name => "{name.title}")
  titles.filter(title => words.contains(title))
}

test "what the pages and the inventor say is true of the house" (plan: Plan, number: Int) {
  puzzle = builder.build(plan, number)
  var game = Game(puzzle.start)
  for side in puzzle.tour { game.walk(side) }
  (ripple, read_pages) = (long_ripple(puzzle), pages(game))
  expect read_pages.size == plan.notebooks and ripple.last() == "Stair"
  expect narration(game).contains("go over: {ripple.join(" → ")}.")

  expect read_pages[0].contains("just one door") and read_pages[0].contains("from the west")
  expect puzzle.tour[puzzle.tour.size - 2] is :east
  expect read_pages[1].contains(
    "starts in the {ripple[0]} and runs down {ripple.size - 1} shafts to the Stair"
  )

  if read_pages.get(2) is some(oiled) {
    expect oiled.contains("ripple passes through it")
    expect rooms_named(oiled) is [title] and ripple[1..].has(title)
  }

  if read_pages.get(3) is some(spare) {
    expect spare.contains("has nothing to do with the attic")
    expect rooms_named(spare) is [title]
      and not ripple.has(title)
      and World(puzzle.start).rooms.any(each => each.title == title and each.drives is not none)
  }

  if read_pages.get(4) is some(last) {
    expect last.contains("mind the {ripple[ripple.size - 2]}. It is the last room before the Stair")
  }
}

fn expected_links(before: Model, after: Model) -> Text {
  var links = List<Text>()
  for source, each in after.world.rooms {
    if before.link_from(source) is none and after.link_from(source) is some(target) {
      links.push(" So the {each.title} drives the {after.world.rooms[target].title}!")
    }
  }

  links.sorted().join("")
}

// Returns the words that the model calls for, after the step from `before` to `after`.
fn expected_words(before: Model, after: Model, side: Side) -> Text {
  var world = copy before.world
  ripple = world.walk(side)
  left = world.rooms[ripple[0]]
  rumbles = ripple[1..].map(index => {
    if after.is_traced(index) and index != world.player {
      "from the {world.rooms[index].title}"
    } else {
      world.sound(index, world.player)
    }
  })

  words = if not rumbles.is_empty() {
    "The {left.title} comes full circle. You hear a rumble {rumbles.join(", then ")}."
  } else if left.quarters == 0 {
    "The {left.title} comes full circle, in silence."
  } else {
    "The {left.title} turns behind you."
  }

  words + expected_links(before, after) + expected_warning(world)
}

fn expected_warning(world: World) -> Text {
  if Side.all.any(way => world.can_walk(way)) {
    ""
  } else {
    " You're shut in. Press u to wind back."
  }
}

test "each move of a wander is told as the model has it" (plan: Plan, seed: u16) {
  puzzle = builder.build(plan, seed)
  var game = Game(puzzle.start), plain = Model(puzzle.start)
  for move in model.wander(puzzle, seed) {
    before = copy plain
    model.play(edit game, move)
    plain.play(move)
    (here, links) = (plain.world.rooms[plain.world.player].title, expected_links(before, plain))
    match move {
      :walk(side) => if before.world.can_walk(side) and not plain.world.is_won() {
        expect narration(game) == expected_words(before, plain, side)
      }
      :wind_back => if not before.earlier.is_empty() {
        expect narration(game)
          == "The house winds back a step. You remember what you learned.{links}"
      }
      :redo => if before.world.is_won() {
        expect narration(game).starts_with("The attic!")
      } else if before.ahead.first() is some(side) {
        if not plain.world.is_won() {
          expect narration(game) == expected_words(before, plain, side)
        }
      } else {
        expect narration(game) == "There's no step to take again.{expected_warning(plain.world)}"
      }
      :restart =>
        expect narration(game) == "You stand in the {here}. Gears tick under the floor.{links}"
    }
  }
}

// Returns the words on coming back to a house after this walk.
fn words_on_return(start: House, sides: [Side]) -> Text {
  var left = Game(start)
  for side in sides { left.walk(side) }
  narration(game.resume(start, left.visit()) else panic("a visit fits its own house"))
}

test "coming back names the room, warns a player who is shut in, or tells the ending" {
  expect words_on_return(small_house(), [:west]) == "You're back in the Library."
  expect words_on_return(builder.build(:villa, 30).start, [:west])
    == "You're back in the Ballroom. You're shut in. Press u to wind back."
  expect words_on_return(small_house(), small_tour)
    .starts_with("The attic! She looks up from her bench. \"4 steps,\"")
}
