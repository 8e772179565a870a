// A slow, plain box, written from README.md, to compare whole games with. It works on waits written
// in Morse, and shares no function with the real one.
import random
import ./game { Game }
import ./guess { Guess }
import ./habit { Habit }
import ./predictor { Predictor }
import ./press { Wait }

// There's a record for each of Favorite, One to Four back, and Nerves.
data Model {
  morse: Text = "",
  waits_ms: List<Size> = [],
  caught: List<Bool> = [],
  records: List<Int> = [0, 0, 0, 0, 0, 0],
}

const nerves = 5

fn wait_of(mark: u8) -> Wait {
  if mark == '.' { :short } else { :long }
}

// What was done at least twice, and more often than not.
fn usual<T: Equal + Copy>(seen: [T]) -> T? {
  for candidate in seen {
    times = seen.count(other => other == candidate)
    if times >= 2 and times > seen.size - times { return candidate }
  }

  none
}

fn Model.reaction(self) -> (Wait, Habit)? {
  was_caught = try @caught.last()
  var changed = List<Bool>()
  for i in 1..@morse.size {
    if @caught[i - 1] == was_caught { changed.push(@morse[i] != @morse[i - 1]) }
  }

  changes = try usual(changed)
  next: Wait = if changes == @morse.ends_with(".") { :long } else { :short }
  (next, Habit.reaction(was_caught, changes))
}

// The longest run that has a usual sequel.
fn Model.run(self, longest: Int) -> (Wait, Habit)? {
  for start in max(0, @morse.size - longest)..=@morse.size {
    cue = @morse[start..]
    var sequels = List<Wait>()
    for i, mark in @morse.bytes {
      if @morse[..i].ends_with(cue) { sequels.push(wait_of(mark)) }
    }

    if usual(sequels) is some(next) { return (next, Habit.run(cue.bytes.map(wait_of), next)) }
  }

  none
}

fn Model.bet(self, who: Int) -> (Wait, Habit)? {
  if who != nerves { return @run(who) }
  if @reaction() is some(found) { found } else { @run(0) }
}

fn Model.prediction(self, who: Int) -> Wait { @bet(who).map(bet => bet.0) else :short }

fn Model.guess(self) -> Guess {
  var best = 0
  for who, record in @records {
    if record > @records[best] { best = who }
  }

  wait = @prediction(best)
  var recent = List<Size>()
  for i, mark in reverse @morse.bytes {
    if wait_of(mark) == wait and recent.size < 3 { recent.push(@waits_ms[i]) }
  }

  wrong = @morse.size - @records[best]
  Guess {
    wait,
    predictor: Predictor.all[best],
    habit: @bet(best).map(bet => bet.1),
    confidence: if @morse.size < 2 { 0 } else { (@records[best] - wrong).clamp(0, 3) },
    expected_ms: match recent.sorted() {
      [] => 1000
      [_, middle, _] => middle
      [quickest, ..] => quickest
    },
  }
}

fn Model.play(edit self, wait_ms: Size) {
  mark: u8 = if wait_ms < 1000 { '.' } else { '-' }
  was_caught = @guess().wait == wait_of(mark)
  for who in 0..=nerves {
    if @prediction(who) == wait_of(mark) { @records[who] += 1 }
  }

  @morse.push(mark)
  @waits_ms.push(wait_ms)
  @caught.push(was_caught)
}

// Plays both boxes for forty rounds, in a rhythm with a few slips, and compares every guess.
fn compared_game(seed: u32) -> Game {
  var dice = random.new(seed), real = Game(), plain = Model {}
  rhythm = List.filled_by(1 + dice.below(12), _ => dice.below(2) == 0)
  for round in 0..40 {
    expect real.sealed == plain.guess()
    is_long = rhythm[round % rhythm.size] != (dice.below(12) == 0)
    wait_ms = Size(dice.below(1000) + if is_long { 1000 } else { 0 })
    real.play(wait_ms)
    plain.play(wait_ms)
  }

  real
}

test "the box makes the same guesses as a plain model" (seed: u32) { _ = compared_game(seed) }

test "the games that are compared follow every predictor, and some late guesses are blind" {
  late =
    List.filled_by(50, seed => compared_game(u32(seed))).flat_map(one => one.rounds[10..].list())
  for wanted in Predictor.all { expect late.any(round => round.guess.predictor == wanted) }
  expect late.any(round => round.guess.habit is none)
}
