// A game of forty rounds. Only this file can change one, so its claims hold whatever the page does.
import json { Json }
import ./chase
import ./guess { Guess }
import ./memory { Memory, PastGame }
import ./predictor { Predictor }
import ./press { Press, classify }
import ./transcript { Precedent, Record, Transcript }

pub const round_count = 40

pub data Round { guess: Guess, press: Press }
Round is Json

// Whether the box guessed right.
pub fn Round.is_hit(self) -> Bool {
  claim result == ((@guess.wait == :short) == (@press.wait_ms < 1000))

  @guess.wait == @press.wait()
}

pub fn presses_of(rounds: [Round]) -> List<Press> {
  claim result.size == rounds.size and every i in 0..rounds.size { result[i] == rounds[i].press }

  rounds.map(round => round.press)
}

// `memory` is what the box remembered as the game began.
pub type Game {
  pub readonly memory: Memory,
  pub readonly rounds: List<Round>,
  pub readonly sealed: Guess,
}
  claim @rounds.size <= 40
  // The guess for the next press has already been made, from that and the presses so far.
  claim @sealed == Guess.after(@memory, presses_of(@rounds))
  claim Guess.after(@memory, presses_of(@rounds)) returns _
  // Each round was played against a guess made from that and the presses before it.
  claim every i in 0..@rounds.size {
    @rounds[i].guess == Guess.after(@memory, presses_of(@rounds[..i]))
  }
  claim every round in @rounds { round.press.was_caught == round.is_hit() }

pub fn Game.new(memory: Memory) -> Game {
  claim result.memory == memory and result.rounds.is_empty()

  Game { memory, rounds: [], sealed: Guess.after(memory, []) }
}

pub fn Game.is_over(self) -> Bool { @rounds.size == round_count }

// Plays a round against the sealed guess, and then seals the next.
pub fn Game.play(edit self, wait_ms: Size) {
  claim identical(@memory, old @memory)
  claim if old @rounds.size == 40 {
    identical(self, old self)
  } else {
    @rounds.size == old @rounds.size + 1
      and @rounds[..@rounds.size - 1] == old @rounds
      and @rounds[@rounds.size - 1].guess == old @sealed
      and @rounds[@rounds.size - 1].press.wait_ms == wait_ms
  }

  if @is_over() { return }
  was_caught = classify(wait_ms) == @sealed.wait
  @rounds.push(Round { guess: @sealed, press: Press { wait_ms, was_caught } })
  @sealed = Guess.after(@memory, presses_of(@rounds))
}

pub fn Game.transcript(self) -> Transcript {
  proved require @rounds.size == 40
  claim result.rounds == @rounds and result.earlier_games == @memory.games.size
  claim every one: Predictor {
    result.record(one).came_in == @memory.right(one)
      and result.record(one).right == one.right(@memory, presses_of(@rounds))
  }

  claim every round in @rounds {
    if round.guess.habit is some(bet) {
      result.precedent(bet) returns _ and result.precedent(bet) == @memory.evidence(bet)
    }
  }

  var precedents = List<Precedent>()
  for done, round in @rounds {
    invariant every one in precedents { one.evidence == @memory.evidence(one.habit) }
    invariant every earlier in @rounds[..done] {
      if earlier.guess.habit is some(seen) { precedents.any(one => one.habit == seen) }
    }

    bet = round.guess.habit else continue
    if precedents.any(one => one.habit == bet) { continue }
    precedents.push(Precedent { habit: bet, evidence: @memory.evidence(bet) })
  }

  presses = presses_of(@rounds)
  records = Predictor.all.map(one => Record {
    came_in: @memory.right(one),
    right: one.right(@memory, presses),
  })

  Transcript { rounds: @rounds, records, earlier_games: @memory.games.size, precedents }
}

// What there is to remember of a finished game. It has no presses of the games that it drew on.
pub fn Game.as_past(self) -> PastGame {
  proved require @rounds.size == 40
  claim result.presses == presses_of(@rounds)
  claim every one: Predictor {
    result.right[Int(one)] == one.right(@memory, presses_of(@rounds))
  }

  claim result.points == chase.total_points(@rounds)
  claim result.times_caught() == @rounds.count(round => round.is_hit())
  claim result.transcript == @transcript()

  transcript = @transcript()
  PastGame {
    presses: presses_of(@rounds),
    right: transcript.records.map(record => record.right),
    points: chase.total_points(@rounds),
    transcript,
  }
}

// The box can't cheat. If two games began with the same memory and the same waits, it made the same
// guess in the next round of both, however the players went on.
pub proof fn never_peeks(one: Game, other: Game, shared: Size) {
  require one.memory == other.memory
  require shared < one.rounds.size and shared < other.rounds.size
  require every i in 0..shared { one.rounds[i].press.wait_ms == other.rounds[i].press.wait_ms }
  claim every i in 0..=shared { one.rounds[i].guess == other.rounds[i].guess }

  if shared > 0 { never_peeks(one, other, shared - 1) }
}
