// The box's predictors. Each looks for one kind of habit.
import ./habit { Habit }
import ./press { Press, Wait }

// They're listed simplest first. `memory` is the longest run of waits that one takes as a cue.
pub table Predictor | memory: Size | title: Str {
  favorite          | 0            | "Favorite"
  one_back          | 1            | "One back"
  two_back          | 2            | "Two back"
  three_back        | 3            | "Three back"
  four_back         | 4            | "Four back"
  nerves            | 0            | "Nerves"
}

// The kinds of habit that each predictor is named for. All of them can fall back on a shorter run.
spec fn looks_for(predictor: Predictor, sought: Habit) -> Bool {
  match sought {
    :reaction(_, _) => predictor == :nerves
    :run(cue, _) => match predictor {
      :favorite | :nerves => cue.size == 0
      :one_back => cue.size <= 1
      :two_back => cue.size <= 2
      :three_back => cue.size <= 3
      :four_back => cue.size <= 4
    }
  }
}

spec fn is_worth_a_bet(sought: Habit, earlier: [Press]) -> Bool {
  sought.next_wait(earlier) is not none and sought.evidence(earlier).is_convincing()
}

// The habit that this predictor would bet on next, if it has found one that applies.
pub fn Predictor.habit(self, earlier: [Press]) -> Habit? {
  claim if result is some(found) { looks_for(self, found) and is_worth_a_bet(found, earlier) }

  // It's never blind to a habit that it should have found.
  claim if result is none {
    every sought: Habit {
      not (looks_for(self, sought) and is_worth_a_bet(sought, earlier))
    }
  }

  @suspects(earlier).first_where(suspect => suspect.evidence(earlier).is_convincing())
}

// The habits whose cue has just come, most particular first, so that a predictor falls back on a
// shorter run when a long one hasn't been repeated yet.
fn Predictor.suspects(self, earlier: [Press]) -> List<Habit> {
  claim every suspect in result { suspect.next_wait(earlier) is not none }
  claim every suspect in result { looks_for(self, suspect) }
  claim every sought: Habit {
    if looks_for(self, sought) and sought.next_wait(earlier) is not none { result.has(sought) }
  }

  var suspects = List<Habit>()
  if self == :nerves and earlier.last() is some(last) {
    for changes in [false, true] { suspects.push(:reaction(last.was_caught, changes)) }
  }

  for length in reverse 0..=min(@memory, earlier.size) {
    for next in Wait.all { suspects.push(:run(habit.last_waits(earlier, length), next)) }
  }

  suspects
}

// With no habit to go on, a predictor counts on the player's impatience.
pub fn Predictor.predict(self, earlier: [Press]) -> Wait {
  claim never panics
  claim if @habit(earlier) is some(bet) {
    bet.next_wait(earlier) == result
  } else {
    result == :short
  }

  found = @habit(earlier) else return :short
  found.next_wait(earlier) else panic("a suspect's cue has always just come")
}

// How many of these presses it would have got right, whether or not the box was following it.
pub fn Predictor.record(self, presses: [Press]) -> Int {
  claim result
    == range_list(0, presses.size).count(i => @predict(presses[..i]) == presses[i].wait())

  var right = 0
  for i, press in presses {
    if @predict(presses[..i]) == press.wait() { right += 1 }
  }

  right
}

// The predictor with the best record. A tie goes to the one that's listed first.
pub fn leader(presses: [Press]) -> Predictor {
  claim every other: Predictor { other.record(presses) <= result.record(presses) }

  Predictor.all.max_by(candidate => candidate.record(presses)) else panic("there are predictors")
}
