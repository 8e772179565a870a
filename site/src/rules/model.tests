// A slow, plain box, written from README.md, to compare whole games with. It works on waits written
// in Morse, and shares no function with the real one.
import random
import ./game { Game }
import ./guess { Guess }
import ./habit { Habit }
import ./memory { Memory }
import ./predictor { Predictor }
import ./press { Wait }

// There's a record for each of Favorite, One to Four back, and Nerves.
data Played {
  morse: Text = "",
  waits_ms: List<Size> = [],
  caught: List<Bool> = [],
  records: List<Int> = [0, 0, 0, 0, 0, 0],
}

// `past` has every finished game, and not just those that are remembered.
data Model { past: List<Played> = [], now: Played = Played {} }

fn Model.remembered(self) -> List<Played> { @past.last_items(3).list() }

fn Model.games(self) -> List<Played> { @remembered() + [@now] }

const nerves = 5

fn wait_of(mark: u8) -> Wait {
  if mark == '.' { :short } else { :long }
}

// What was done at least twice, and more often than not.
fn usual<T: Equal + Copy>(seen: [T]) -> T? {
  for candidate in seen {
    times = seen.count(other => other == candidate)
    if times >= 2 and times > seen.size - times { return candidate }
  }

  none
}

fn Model.reaction(self) -> (Wait, Habit)? {
  was_caught = try @now.caught.last()
  var changed = List<Bool>()
  for one in @games() {
    for i in 1..one.morse.size {
      if one.caught[i - 1] == was_caught { changed.push(one.morse[i] != one.morse[i - 1]) }
    }
  }

  changes = try usual(changed)
  next: Wait = if changes == @now.morse.ends_with(".") { :long } else { :short }
  (next, Habit.reaction(was_caught, changes))
}

// The longest run that has a usual sequel.
fn Model.run(self, longest: Int) -> (Wait, Habit)? {
  for start in max(0, @now.morse.size - longest)..=@now.morse.size {
    cue = @now.morse[start..]
    var sequels = List<Wait>()
    for one in @games() {
      for i, mark in one.morse.bytes {
        if one.morse[..i].ends_with(cue) { sequels.push(wait_of(mark)) }
      }
    }

    if usual(sequels) is some(next) { return (next, Habit.run(cue.bytes.map(wait_of), next)) }
  }

  none
}

fn Model.bet(self, who: Int) -> (Wait, Habit)? {
  if who != nerves { return @run(who) }
  if @reaction() is some(found) { found } else { @run(0) }
}

fn Model.prediction(self, who: Int) -> Wait { @bet(who).map(bet => bet.0) else :short }

fn Played.lead(self, who: Int) -> Int {
  wrong = @morse.size - @records[who]
  @records[who] - wrong
}

fn Model.guess(self) -> Guess {
  records = List.filled_by(6, who => @games().sum(one => one.records[who]))
  var best = 0
  for who, record in records {
    if record > records[best] { best = who }
  }

  wait = @prediction(best)
  var recent = List<Size>()
  for one in reverse @games() {
    for i, mark in reverse one.morse.bytes {
      if wait_of(mark) == wait and recent.size < 3 { recent.push(one.waits_ms[i]) }
    }
  }

  head_start = @remembered().sum(one => one.lead(best)).clamp(0, 3)
  stays_in = @past.is_empty() and @now.morse.size < 2
  Guess {
    wait,
    predictor: Predictor.all[best],
    habit: @bet(best).map(bet => bet.1),
    confidence: if stays_in { 0 } else { (@now.lead(best) + head_start).clamp(0, 3) },
    expected_ms: match recent.sorted() {
      [] => 1000
      [_, middle, _] => middle
      [quickest, ..] => quickest
    },
  }
}

fn Model.play(edit self, wait_ms: Size) {
  mark: u8 = if wait_ms < 1000 { '.' } else { '-' }
  was_caught = @guess().wait == wait_of(mark)
  for who in 0..=nerves {
    if @prediction(who) == wait_of(mark) { @now.records[who] += 1 }
  }

  @now.morse.push(mark)
  @now.waits_ms.push(wait_ms)
  @now.caught.push(was_caught)
}

// Plays both boxes for forty rounds, in a rhythm with a few slips, and compares every guess.
fn compared(seed: u32, kept: Memory, edit plain: Model) -> Game {
  var dice = random.new(seed), real = Game(kept)
  rhythm = List.filled_by(1 + dice.below(12), _ => dice.below(2) == 0)
  for round in 0..40 {
    expect real.sealed == plain.guess()
    is_long = rhythm[round % rhythm.size] != (dice.below(12) == 0)
    wait_ms = Size(dice.below(1000) + if is_long { 1000 } else { 0 })
    real.play(wait_ms)
    plain.play(wait_ms)
  }

  real
}

fn compared_game(seed: u32) -> Game {
  var plain = Model {}
  compared(seed, Memory(), edit plain)
}

test "the box makes the same guesses as a plain model" (seed: u32) { _ = compared_game(seed) }

// There are only three rhythms, so that some come back. The fifth game is played without the first.
test "it agrees with the model over five games in a row" {
  set_time_limit(120s)
  first_seed = 3 * each(0..12)
  var dice = random.new(u32(first_seed)), kept = Memory(), plain = Model {}
  for _ in 0..5 {
    real = compared(u32(first_seed + dice.below(3)), kept, edit plain)
    past = real.as_past()
    expect past.right.map(count => Int(count)) == plain.now.records
    kept.add(past)
    plain = Model { past: plain.past + [plain.now] }
  }
}

test "the games that are compared follow every predictor, and some late guesses are blind" {
  late =
    List.filled_by(50, seed => compared_game(u32(seed))).flat_map(one => one.rounds[10..].list())
  for wanted in Predictor.all { expect late.any(round => round.guess.predictor == wanted) }
  expect late.any(round => round.guess.habit is none)
}
