import ./rules/samples { game_of }

test "the box gloats for a moment after a hit, and is startled by a miss" {
  expect mood(:waiting(100), game_of(".").rounds) == :smug
  expect mood(:waiting(900), game_of(".").rounds) == :watchful
  expect mood(:on(100), game_of("-").rounds) == :startled
  expect mood(:waiting(100), game_of("-").rounds) == :watchful
}

test "the streaks that it mentions are real" {
  expect remark(:on(0), game_of("-----").rounds, true) == "That’s 3 in a row."
  expect remark(:on(0), game_of("--..").rounds, true) == "4 in a row? Who are you?"
}
