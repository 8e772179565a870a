import ../rules/samples { run }

test "each kind of habit reads as a sentence" {
  expect sentence(run("", :long)) == "Given the choice, you go long."
  expect sentence(run("..-", :short)) == "After short-short-long, you go short."
  expect sentence(:reaction(true, false)) == "When it catches you, you repeat yourself."
  expect sentence(:reaction(false, true)) == "When you fool it, you change pace."
}

test "a player is compared with a coin from whichever side they're on" {
  expect comparison_with_a_coin(26) == "Tossing a coin would do this badly in 4% of games."
  expect comparison_with_a_coin(17) == "Tossing a coin would do this well in 21% of games."
  expect comparison_with_a_coin(28) == "Tossing a coin would do this badly in under 1% of games."
  expect comparison_with_a_coin(20) == "That’s just what tossing a coin would average."
}

test "the verdict calls a player a coin only within two hits of an even game" {
  for hits in 0..=40 { expect verdict(hits).contains("coin") == (18 <= hits <= 22) }
}
