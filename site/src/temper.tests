import ./rules/samples { drawn_morse, game_of }

test "the box gloats for a moment after a hit, and is startled by a miss" {
  expect mood(:waiting(100), game_of(".").rounds) == :smug
  expect mood(:waiting(900), game_of(".").rounds) == :watchful
  expect mood(:on(100), game_of("-").rounds) == :startled
  expect mood(:waiting(100), game_of("-").rounds) == :watchful
}

test "the streaks that it mentions are real" {
  expect remark(:on(0), game_of("-----").rounds, true) == "That’s 3 in a row."
  expect remark(:on(0), game_of("--..").rounds, true) == "4 in a row? Who are you?"
}

test "no remark is longer than the one that the stage has room for" (
  seed: u32,
  phase: Phase,
  is_stranger: Bool,
) {
  rounds = game_of(drawn_morse(seed)).rounds
  for played in 0..=40 {
    expect remark(phase, rounds[..played], is_stranger).char_count() <= longest_remark.char_count()
  }
}
