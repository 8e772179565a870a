// The box's predictors. Each looks for one kind of habit.
import json { Json }
import ./habit { Evidence, Habit }
import ./memory { Memory }
import ./press { Press, Wait }

// They're listed simplest first. `reach` is the longest run of waits that one takes as a cue.
pub table Predictor | reach: Size | title: Str {
  favorite          | 0           | "Favorite"
  one_back          | 1           | "One back"
  two_back          | 2           | "Two back"
  three_back        | 3           | "Three back"
  four_back         | 4           | "Four back"
  nerves            | 0           | "Nerves"
}

Predictor is Json

// The kinds of habit that each predictor is named for. All of them can fall back on a shorter run.
spec fn looks_for(predictor: Predictor, sought: Habit) -> Bool {
  match sought {
    :reaction(_, _) => predictor == :nerves
    :run(cue, _) => match predictor {
      :favorite | :nerves => cue.size == 0
      :one_back => cue.size <= 1
      :two_back => cue.size <= 2
      :three_back => cue.size <= 3
      :four_back => cue.size <= 4
    }
  }
}

// The evidence in the remembered games, and in this one so far.
pub fn all_evidence(sought: Habit, memory: Memory, earlier: [Press]) -> Evidence {
  claim result.chances == memory.evidence(sought).chances + sought.evidence(earlier).chances
  claim result.kept == memory.evidence(sought).kept + sought.evidence(earlier).kept

  memory.evidence(sought).plus(sought.evidence(earlier))
}

spec fn is_worth_a_bet(sought: Habit, memory: Memory, earlier: [Press]) -> Bool {
  sought.next_wait(earlier) is not none and all_evidence(sought, memory, earlier).is_convincing()
}

// The habit that this predictor would bet on next, if it has found one that applies.
pub fn Predictor.habit(self, memory: Memory, earlier: [Press]) -> Habit? {
  claim if result is some(found) {
    looks_for(self, found) and is_worth_a_bet(found, memory, earlier)
  }

  // It's never blind to a habit that it should have found.
  claim if result is none {
    every sought: Habit {
      not (looks_for(self, sought) and is_worth_a_bet(sought, memory, earlier))
    }
  }

  @suspects(earlier).first_where(suspect => all_evidence(suspect, memory, earlier).is_convincing())
}

// The habits whose cue has just come, most particular first, so that a predictor falls back on a
// shorter run when a long one hasn't been repeated yet.
fn Predictor.suspects(self, earlier: [Press]) -> List<Habit> {
  claim every suspect in result { suspect.next_wait(earlier) is not none }
  claim every suspect in result { looks_for(self, suspect) }
  claim every sought: Habit {
    if looks_for(self, sought) and sought.next_wait(earlier) is not none { result.has(sought) }
  }

  var suspects = List<Habit>()
  if self == :nerves and earlier.last() is some(last) {
    for changes in [false, true] { suspects.push(:reaction(last.was_caught, changes)) }
  }

  for length in reverse 0..=min(@reach, earlier.size) {
    for next in Wait.all { suspects.push(:run(habit.last_waits(earlier, length), next)) }
  }

  suspects
}

// With no habit to go on, a predictor counts on the player's impatience.
pub fn Predictor.predict(self, memory: Memory, earlier: [Press]) -> Wait {
  claim never panics
  claim if @habit(memory, earlier) is some(bet) {
    bet.next_wait(earlier) == result
  } else {
    result == :short
  }

  found = @habit(memory, earlier) else return :short
  found.next_wait(earlier) else panic("a suspect's cue has always just come")
}

// How many of these presses it would have got right, whether or not the box was following it.
pub fn Predictor.right(self, memory: Memory, presses: [Press]) -> Int {
  claim result
    == range_list(0, presses.size).count(i => @predict(memory, presses[..i]) == presses[i].wait())

  var right = 0
  for i, press in presses {
    if @predict(memory, presses[..i]) == press.wait() { right += 1 }
  }

  right
}

// Its record as one figure: the right answers that it came in with, plus those in this game.
pub fn Predictor.total_right(self, memory: Memory, presses: [Press]) -> Int {
  claim result == memory.right(self) + @right(memory, presses)

  memory.right(self) + @right(memory, presses)
}

// The predictor with the best record. A tie goes to the one that's listed first.
pub fn leader(memory: Memory, presses: [Press]) -> Predictor {
  claim every other: Predictor {
    other.total_right(memory, presses) <= result.total_right(memory, presses)
  }

  Predictor.all.max_by(candidate => candidate.total_right(memory, presses))
    else panic("there are predictors")
}
