// What the box commits to before a press.
import json { Json }
import ./habit { Habit }
import ./memory { Memory }
import ./predictor { Predictor, all_evidence, leader }
import ./press { Press, Wait }

pub const full_confidence = 3
const longest_head_start = 3

// With fewer presses than this, a stranger can't have a habit yet, and every guess is short.
const presses_to_learn = 2

pub data Guess {
  wait: Wait,
  predictor: Predictor,
  // This is none for a blind guess.
  habit: Habit?,
  // This is how far the predictor's right answers outnumber its wrong ones in this game, plus its
  // head start, up to a limit. The finger shows it, so it mustn't depend on the habit: a blind
  // guess is always short.
  confidence: Int,
  expected_ms: Size,
}

Guess is Json

pub fn Guess.after(memory: Memory, earlier: [Press]) -> Guess {
  claim never panics
  claim result.wait == result.predictor.predict(memory, earlier)
  claim every other: Predictor {
    other.total_right(memory, earlier) <= result.predictor.total_right(memory, earlier)
  }

  claim every simpler: Predictor {
    if Int(simpler) < Int(result.predictor) {
      simpler.total_right(memory, earlier) < result.predictor.total_right(memory, earlier)
    }
  }

  // The report puts the round down to this habit, so it has to be the one that was really bet on.
  claim result.habit == result.predictor.habit(memory, earlier)
  claim if result.habit is some(reason) {
    all_evidence(reason, memory, earlier).is_convincing()
      and reason.next_wait(earlier) == result.wait
  } else {
    result.wait == :short
  }

  // Three more right than wrong brings the finger all the way out.
  claim if 2 * result.predictor.right(memory, earlier) >= earlier.size + 3 {
    result.confidence == 3
  }

  // The lead in the remembered games is a head start of 0 to 3. Only a stranger gets two opening
  // rounds in which the finger stays in regardless.
  spec lead = 2 * result.predictor.right(memory, earlier) - earlier.size
  spec past_lead = 2 * memory.right(result.predictor) - 40 * memory.games.size
  claim if memory.games.size == 0 and earlier.size < 2 {
    result.confidence == 0
  } else {
    result.confidence == max(0, min(lead + max(0, min(past_lead, 3)), 3))
  }

  // A box that keeps losing stops coming out, however well it once knew the player.
  claim if lead <= -3 { result.confidence == 0 }

  claim if result.wait == :short { result.expected_ms <= 1000 } else { result.expected_ms >= 1000 }

  best = leader(memory, earlier)
  (wait, habit) = (best.predict(memory, earlier), best.habit(memory, earlier))
  margin = 2 * best.right(memory, earlier) - earlier.size + head_start(best, memory)
  is_learning = memory.is_empty() and earlier.size < presses_to_learn
  confidence = if is_learning { 0 } else { margin.clamp(0, full_confidence) }
  expected_ms = usual_ms(wait, memory.presses() + earlier)
  Guess { wait, predictor: best, habit, confidence, expected_ms }
}

fn head_start(predictor: Predictor, memory: Memory) -> Int {
  (2 * memory.right(predictor) - memory.total_rounds()).clamp(0, longest_head_start)
}

// The middle one of the player's last three waits of this kind, so that one odd wait is ignored.
fn usual_ms(wait: Wait, earlier: [Press]) -> Size {
  alike = earlier.filter(other => other.wait() == wait).map(other => other.wait_ms)
  recent = alike.last_items(3).sorted()
  if recent.is_empty() { return press.long_wait_ms }
  recent[(recent.size - 1) / 2]
}
