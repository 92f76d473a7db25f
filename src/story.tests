import ./builder { Plan }
import ./samples { far_shaft_house, small_house, small_tour }

fn told(house: House, sides: [Side], telling: Telling = :full) -> Text {
  var game = Game(house)
  for side in sides { game.walk(side) }
  narration(game, telling)
}

test "a step is told with what was heard" {
  expect told(small_house(), [:west]) == "The Study turns behind you."
  expect told(far_shaft_house(), [:east])
    == "The Kitchen comes full circle. You hear a rumble far to the south-east."
  expect told(small_house(), small_tour[..3])
    == "The Kitchen comes full circle. You hear a rumble from the Library, then under your feet."
      + " So the Kitchen drives the Library! So the Library drives the Stair!"
  expect told(small_house(), [:west, :east, :west, :east, :west, :east, :west])
    == "The Study comes full circle, in silence."
}

test "a brief telling keeps every rumble, and counts the links" {
  expect told(far_shaft_house(), [:east], :brief)
    == "The Kitchen comes full circle. Rumbles: far south-east."
  expect told(small_house(), small_tour[..3], :brief)
    == "The Kitchen comes full circle. Rumbles: the Library, under your feet. You've traced 2 shafts!"
}

test "a refusal says why" {
  expect told(small_house(), [:south]) == "The south door opens on the outer wall."
  expect told(small_house(), [:east]) == "The east door opens on the next room's blank wall."
  expect told(small_house(has_notebook_in_vault: true), small_tour)
    == "The attic's lock wants 1 more notebook. You're shut in. Press u to wind back."
}

test "the attic ends the story" {
  words = told(small_house(), small_tour)
  expect words.contains("\"4 steps,\"") and words.contains("Kitchen → Library → Stair.")
}

test "each notebook has its own page, which stays read after a restart" {
  plan = each(Plan.all)
  puzzle = builder.build(plan, 1)
  var game = Game(puzzle.start)
  expect pages(game).is_empty()
  for side in puzzle.tour { game.walk(side) }
  game.restart()
  expect Set.of(pages(game)).size == plan.notebooks
}
