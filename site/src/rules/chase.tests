import ./samples { game_of, played }

test "the finger stays in until the box has learned something" (waited_ms: u16) {
  expect creep(game_of(each("", ".", "--")).sealed, waited_ms) == 0.0
}

test "the finger comes further as the box's record improves" {
  reaches = [5, 6, 7, 8].map(count => creep(game_of("-".repeat(count)).sealed, 1500).to_fixed(2))
  expect reaches == ["0.33", "0.67", "1.00", "1.00"]
}

test "the finger is waiting just before the player's usual press" {
  guess = played([900, 900, 600, 100, 700]).sealed
  expect guess.expected_ms == 600
  expect creep(guess, 250) < 0.2
  expect creep(guess, 500) == 1.0 and creep(guess, 999) == 1.0
  expect creep(guess, 1250) == lurking_reach
}

test "one trip to the kitchen doesn't change when a long press is expected" {
  expect played([1400, 1400, 300, 1600, 600_000]).sealed.expected_ms == 1600
}

test "until it pounces, the finger doesn't give the guess away" {
  (short, long) = (game_of("........").sealed, game_of("--------").sealed)
  for waited_ms in 0..=150 { expect creep(short, waited_ms) == creep(long, waited_ms) }
}

test "the finger doesn't give away a blind guess, which is always short, by staying in" {
  // In both games, the predictor that's followed has 6 of 10 right.
  (blind, long) = (game_of("---.....--").sealed, game_of("--.-.-----").sealed)
  expect blind.habit is none and long.wait == :long
  expect creep(blind, 150) == creep(long, 150) and creep(long, 150) > 0.0
}

test "the pounce begins 350 ms before the expected press, and ends 100 ms before it" {
  usual_ms: Size = each(350, 999, 1000, 1300, 60_000)
  guess = played([usual_ms; 8]).sealed
  patient = Guess { ..guess, expected_ms: 600_000 }
  expect creep(guess, usual_ms - 350) == creep(patient, usual_ms - 350)
  expect creep(guess, usual_ms - 349) > creep(patient, usual_ms - 349)
  expect creep(guess, usual_ms - 101) < 1.0 and creep(guess, usual_ms - 100) == 1.0
}

test "the finger is always between its bed and the switch" (waits: List<u16>, waited_ms: u16) {
  expect 0.0 <= creep(played(waits.map(ms => Size(ms))).sealed, waited_ms) <= 1.0
}

test "being caught earns 10 points at the switch, and up to 30 if the finger is still on its way" {
  expect last_points(game_of(".").rounds) == 30
  expect last_points(game_of("....").rounds) == 10
  expect last_points(played([900, 900, 900, 350]).rounds) == 26
}

test "each escape in a row earns more, up to the fifth" {
  rounds = game_of("--..-.-").rounds
  expect streak(rounds) == 7
  expect [1, 2, 3, 4, 5, 6].map(count => last_points(rounds[..count]))
    == [100, 125, 150, 175, 200, 200]
  expect total_points(rounds) == 1150
}

test "being caught ends a streak" { expect last_points(game_of("---.").rounds) == 100 }
