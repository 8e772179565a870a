// What the box commits to before a press.
import ./habit { Habit }
import ./predictor { Predictor, leader }
import ./press { Press, Wait }

pub data Guess {
  wait: Wait,
  predictor: Predictor,
  // This is none for a blind guess.
  habit: Habit?,
}

pub fn Guess.after(earlier: [Press]) -> Guess {
  claim result.wait == result.predictor.predict(earlier)
  claim every other: Predictor { other.record(earlier) <= result.predictor.record(earlier) }
  claim if result.habit is some(reason) {
    reason.evidence(earlier).is_convincing() and reason.next_wait(earlier) == result.wait
  }

  best = leader(earlier)
  Guess { wait: best.predict(earlier), predictor: best, habit: best.habit(earlier) }
}
