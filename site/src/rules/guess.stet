// What the box commits to before a press.
import ./habit { Habit }
import ./predictor { Predictor, leader }
import ./press { Press, Wait }

pub const full_confidence = 3

// With fewer presses than this, there can't be a habit yet, and every guess is short.
const presses_to_learn = 2

pub data Guess {
  wait: Wait,
  predictor: Predictor,
  // This is none for a blind guess.
  habit: Habit?,
  // This is how far the predictor's right answers outnumber its wrong ones, up to a limit. The
  // finger shows it, so it mustn't depend on the habit: a blind guess is always short.
  confidence: Int,
  expected_ms: Size,
}

pub fn Guess.after(earlier: [Press]) -> Guess {
  claim never panics
  claim result.wait == result.predictor.predict(earlier)
  claim every other: Predictor { other.record(earlier) <= result.predictor.record(earlier) }
  claim every simpler: Predictor {
    if Int(simpler) < Int(result.predictor) {
      simpler.record(earlier) < result.predictor.record(earlier)
    }
  }

  // The report puts the round down to this habit, so it has to be the one that was really bet on.
  claim result.habit == result.predictor.habit(earlier)
  claim if result.habit is some(reason) {
    reason.evidence(earlier).is_convincing() and reason.next_wait(earlier) == result.wait
  } else {
    result.wait == :short
  }

  // Three more right than wrong brings the finger all the way out.
  claim if 2 * result.predictor.record(earlier) >= earlier.size + 3 { result.confidence == 3 }

  claim if result.wait == :short { result.expected_ms <= 1000 } else { result.expected_ms >= 1000 }

  best = leader(earlier)
  (wait, habit) = (best.predict(earlier), best.habit(earlier))
  margin = 2 * best.record(earlier) - earlier.size
  confidence = if earlier.size < presses_to_learn { 0 } else { margin.clamp(0, full_confidence) }
  Guess { wait, predictor: best, habit, confidence, expected_ms: usual_ms(wait, earlier) }
}

// The middle one of the player's last three waits of this kind, so that one odd wait is ignored.
fn usual_ms(wait: Wait, earlier: [Press]) -> Size {
  alike = earlier.filter(other => other.wait() == wait).map(other => other.wait_ms)
  recent = alike.last_items(3).sorted()
  if recent.is_empty() { return press.long_wait_ms }
  recent[(recent.size - 1) / 2]
}
