import ./samples { all_long, game_of, run }

expect findings([]).is_empty()

test "a player who always waits is missed twice, and then betrayed by that every time" {
  expect findings(game_of(all_long).rounds) == [
    Finding { habit: run("", :long), tally: Tally { bets: 38, hits: 38 } },
    Finding { habit: none, tally: Tally { bets: 2, hits: 0 } },
  ]
}

test "the worst habit comes first and the blind guesses last, and a lost bet is no hit" {
  // The box guesses blind in rounds 1, 2 and 7, bets on short in 3 to 6, and then on long after
  // long.
  expect findings(game_of("...------.").rounds) == [
    Finding { habit: run("-", :long), tally: Tally { bets: 3, hits: 2 } },
    Finding { habit: run("", :short), tally: Tally { bets: 4, hits: 1 } },
    Finding { habit: none, tally: Tally { bets: 3, hits: 2 } },
  ]
}

test "every round is put down to one predictor" {
  rounds = game_of("..--.-".repeat(7)).rounds
  expect Predictor.all.sum(predictor => tally_of(predictor, rounds).bets) == 40
  expect Predictor.all.sum(predictor => tally_of(predictor, rounds).hits) == total_hits(rounds)
}

test "a round that Four back guessed is put down to its habit, and isn't a blind guess" {
  rounds = game_of("....-".repeat(8)).rounds[35..]
  expect tally_of(:four_back, rounds) == Tally { bets: 5, hits: 5 }
  expect findings(rounds).map(finding => finding.habit) == [
    run("...-", :short), run("..-.", :short), run(".-..", :short), run("-...", :short),
    run("....", :long),
  ]
}
