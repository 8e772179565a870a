import random
import ./samples { game_of, played }

fn hits(game: Game) -> Int { game.rounds.count(round => round.is_hit()) }

test "a wait of exactly a second is long" {
  expect played([999]).rounds[0].is_hit()
  expect not played([1000]).rounds[0].is_hit()
}

test "a game ends after forty rounds, and ignores any more" {
  expect not game_of(".".repeat(39)).is_over()
  finished = game_of(".".repeat(40))
  expect finished.is_over()
  expect game_of(".".repeat(40) + "-") == finished
}

test "the box learns any short rhythm, and doesn't miss in the last ten rounds" {
  rhythm = each(".", "-", ".-", "..-", "--.", "..--", "...-", "..-.-", "----.")
  game = game_of(rhythm.repeat(40))
  expect game.rounds[30..].all(round => round.is_hit())
}

test "a player who tosses a coin is caught about half the time" {
  var coin = random.new(1), total = 0
  for _ in 0..25 {
    total += hits(played(List.filled_by(40, _ => Size(coin.below(2000)))))
  }

  // This allows three standard deviations, in a thousand rounds.
  expect 452 <= total <= 548
}
