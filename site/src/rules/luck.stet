// Nothing can predict a coin, so a player who tossed one would be caught in each round with even
// odds. That's the yardstick for a real player.
import ./game { round_count }

// The chance that a coin would be caught at least this many times in a game.
pub fn chance_of_at_least(hits: Int) -> F64 {
  var chance_of_exactly = (0.5).powi(round_count), total = 0.0
  for count in 0..=round_count {
    if count >= hits { total += chance_of_exactly }
    chance_of_exactly *= F64(round_count - count) / F64(count + 1)
  }

  total
}

expect chance_of_at_least(0).to_fixed(6) == "1.000000"
expect chance_of_at_least(20).to_fixed(6) == "0.562685"
expect chance_of_at_least(26).to_fixed(6) == "0.040345"
