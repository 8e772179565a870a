// The habits that the box can find, and the evidence for each.
import json { Json }
import ./press { Press, Wait }

pub type Habit =
  // After the waits in `cue`, the player chooses `next`. With no cue, that's simply their favorite.
  | run(cue: List<Wait>, next: Wait)
  // After being caught, or after getting away, the player changes their wait or keeps it.
  | reaction(was_caught: Bool, changes: Bool)

Habit is Json

// Whether these presses end with the habit's cue.
spec fn is_cued(habit: Habit, earlier: [Press]) -> Bool {
  match habit {
    :run(cue, _) => cue.size <= earlier.size
      and every i in 0..cue.size { cue[i] == earlier[earlier.size - cue.size + i].wait() }
    :reaction(was_caught, _) =>
      earlier.size > 0 and earlier[earlier.size - 1].was_caught == was_caught
  }
}

// The wait that would come next if the player kept this habit, or none if its cue hasn't just come.
pub fn Habit.next_wait(self, earlier: [Press]) -> Wait? {
  claim (result is not none) == is_cued(self, earlier)
  claim if result is some(wait) {
    match self {
      :run(_, next) => wait == next
      :reaction(_, changes) => changes == (wait != earlier[earlier.size - 1].wait())
    }
  }

  match self {
    :run(cue, next) => if last_waits(earlier, cue.size) == cue { next } else { none }
    :reaction(was_caught, changes) => {
      last = try earlier.last()
      if last.was_caught != was_caught { return none }
      if changes { last.wait().opposite() } else { last.wait() }
    }
  }
}

pub fn last_waits(presses: [Press], count: Size) -> List<Wait> {
  presses.last_items(count).map(press => press.wait())
}

// How many times a habit's cue came up, and how many of those times the player kept the habit.
pub data Evidence { chances: Int = 0, kept: Int = 0 }
Evidence is Json

pub fn Habit.evidence(self, presses: [Press]) -> Evidence {
  claim result.chances
    == range_list(0, presses.size).count(i => @next_wait(presses[..i]) is not none)
  claim result.kept
    == range_list(0, presses.size).count(i => @next_wait(presses[..i]) == presses[i].wait())

  var evidence = Evidence {}
  for i, press in presses {
    expected = @next_wait(presses[..i]) else continue
    evidence.chances += 1
    if press.wait() == expected { evidence.kept += 1 }
  }

  evidence
}

pub fn Evidence.plus(self, other: Evidence) -> Evidence {
  claim result.chances == @chances + other.chances and result.kept == @kept + other.kept

  Evidence { chances: @chances + other.chances, kept: @kept + other.kept }
}

// Doing something once isn't a habit, and nor is doing it half the time.
pub fn Evidence.is_convincing(self) -> Bool {
  claim result == (@kept >= 2 and @kept > @chances - @kept)

  @kept >= 2 and @kept > @chances / 2
}
