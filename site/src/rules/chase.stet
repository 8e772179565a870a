// Where the finger is, and what that costs the player.
import ./game { Round }
import ./guess { Guess, full_confidence }
import ./press { long_wait_ms }

// The player earns a point for each hundredth of a second that the switch is on.
pub const ms_per_point = 10

const lurking_reach = 0.45
const lurk_ms = 700
const pounce_ms = 250
const arrives_early_ms = 100

const caught_points = 10
const way_to_go_points = 20
const escape_points = 100
const streak_points = 25
const longest_streak = 5

// How far `ms` is through a move that starts at `from` and takes `duration`, from 0 to 1.
pub fn progress(ms: Int, from: Int, duration: Int) -> F64 {
  if ms <= from { return 0.0 }
  if ms >= from + duration { return 1.0 }
  F64(ms - from) / F64(duration)
}

// Whether a press after this wait would be of the kind that was guessed, and at most a tenth of a
// second sooner than the box expects it.
pub spec fn is_foreseen(guess: Guess, waited_ms: Int) -> Bool {
  waited_ms >= max(0, guess.expected_ms - 100) and (guess.wait == :short) == (waited_ms < 1000)
}

// How far the finger has crept before a press, where 0 is hidden and 1 is poised at the switch.
//
// It lurks in the same way whatever the guess, and only pounces just before the expected press.
// Otherwise it would give the guess away. A player who stalls to watch it is soon expected later.
pub fn creep(guess: Guess, waited_ms: Int) -> F64 {
  // However quick or slow the player is, it has come as far as it dares by the time they're due.
  claim if 0 <= guess.confidence <= 3 and is_foreseen(guess, waited_ms) {
    (result - F64(guess.confidence) / 3.0).abs() <= 1e-9
  }

  lurk = progress(waited_ms, 0, lurk_ms) * lurking_reach

  // For a quick player this is before the wait begins, so the finger hardly leaves the switch.
  pounces_at = guess.expected_ms - arrives_early_ms - pounce_ms
  pounce = progress(waited_ms, pounces_at, pounce_ms)
  doubt = if guess.wait == :short { progress(waited_ms, long_wait_ms, pounce_ms) } else { 0.0 }
  furthest = F64(guess.confidence) / F64(full_confidence)
  (lurk + (1.0 - lurk) * (pounce - doubt)) * furthest
}

// Before a pounce, all that the finger shows of a guess is its confidence.
pub proof fn creeps_alike(one: Guess, other: Guess, waited_ms: Size) {
  require one.confidence == other.confidence
  require waited_ms + 350 <= min(one.expected_ms, other.expected_ms)
  require if one.wait == :short or other.wait == :short { waited_ms <= 1000 }
  claim identical(creep(one, waited_ms), creep(other, waited_ms))
}

// How many rounds in a row have gone the same way as the last.
pub fn streak(rounds: [Round]) -> Int {
  claim if rounds.last() is some(latest) {
    began = rounds.size - result
    0 <= began < rounds.size
      and (began == 0 or rounds[began - 1].is_hit() != latest.is_hit())
      and every round in rounds[began..] { round.is_hit() == latest.is_hit() }
  }

  last = rounds.last() else return 0
  broken_at = rounds.find_last_where(round => round.is_hit() != last.is_hit()) else -1
  rounds.size - 1 - broken_at
}

// What the last of these rounds earned. After a right guess, the finger only has the rest of the
// way to go. A wrong one startles it back into the box, for longer each time in a row.
pub fn last_points(rounds: [Round]) -> Int {
  claim if rounds.last() is some(round) {
    if round.is_hit() { 10 <= result <= 30 } else { 100 <= result <= 200 }
  }

  claim if rounds.last() is some(round) and round.guess.confidence == 3 {
    if is_foreseen(round.guess, round.press.wait_ms) { result == 10 }
  }

  claim if rounds.last() is some(round) and not round.is_hit() {
    result == min(75 + 25 * streak(rounds), 200)
  }

  last = rounds.last() else return 0
  if not last.is_hit() {
    return escape_points + streak_points * (min(streak(rounds), longest_streak) - 1)
  }

  way_to_go = 1.0 - creep(last.guess, last.press.wait_ms)
  caught_points + (way_to_go * F64(way_to_go_points)).round().to_int_clamped(0, way_to_go_points)
}

pub fn total_points(rounds: [Round]) -> Int {
  claim 10 * rounds.size <= result <= 200 * rounds.size
  claim result == range_list(0, rounds.size).sum(i => last_points(rounds[..i + 1]))

  var total = 0
  for played in 1..=rounds.size {
    invariant total == range_list(0, played - 1).sum(i => last_points(rounds[..i + 1]))

    total += last_points(rounds[..played])
  }

  total
}
