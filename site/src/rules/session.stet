// A game as it passes in time. Everything follows from when the last press was, so there are no
// timers to fall out of step, and a slow screen can't change a score. Times are in milliseconds.
import ./chase { ms_per_point }
import ./game { Game, Round }
import ./memory { Memory }
import ./transcript { Transcript }

// The first press has no wait before it to guess, so it only wakes the box, and isn't a round.
const waking_ms = 1200
const lid_delay_ms = 700

pub type Phase =
  | asleep
  | on(elapsed_ms: Int)
  | waiting(waited_ms: Int)
  | ending(elapsed_ms: Int)
  | open

// While the player looks at a remembered game, that's in `reopened`, and `game` is never begun.
pub type Session { pub readonly game: Game, pressed_at: Size?, pub readonly reopened: Transcript? }
  claim if @pressed_at is none { @game.rounds.is_empty() }
  claim if @reopened is not none { @pressed_at is none }

pub fn Session.new() -> Session {
  claim every now: Size { result.phase(now) == :asleep }

  Session { game: Game(Memory()), pressed_at: none, reopened: none }
}

// The lid is open on that game from the start, and it stays open.
pub fn Session.looking_at(past: Transcript) -> Session {
  claim result.reopened == past
  claim every now: Size { result.phase(now) == :open }

  Session { ..Session(), reopened: past }
}

// The rounds that are on show.
pub fn Session.rounds(self) -> [Round] {
  claim result == if @reopened is some(past) { past.rounds } else { @game.rounds }

  if @reopened is some(past) { past.rounds } else { @game.rounds }
}

// What the closing screen says, once there's a finished game to say it of.
pub fn Session.transcript(self) -> Transcript? {
  claim if @reopened is not none { result == @reopened }
  claim if @game.rounds.size == 40 { result == @game.as_past().transcript }
  claim (result is none) == (@rounds().size < 40)

  if @game.is_over() { @game.transcript() } else { @reopened }
}

// How long the latest press keeps the switch on.
pub fn Session.on_ms(self) -> Int {
  claim never panics
  claim 100 <= result <= 2000
  claim if not @game.rounds.is_empty() { result == 10 * chase.last_points(@game.rounds) }

  if @game.rounds.is_empty() { waking_ms } else { chase.last_points(@game.rounds) * ms_per_point }
}

pub fn Session.phase(self, now: Size) -> Phase {
  claim never panics
  claim (result == :asleep) == (@pressed_at is none and @reopened is none)
  claim if @reopened is not none { result == :open }
  claim if @pressed_at is some(pressed) {
    off_at = pressed + @on_ms()
    match result {
      :asleep => false
      :on(elapsed_ms) => now < off_at and now == pressed + elapsed_ms
      :waiting(waited_ms) => now >= off_at and now == off_at + waited_ms and @game.rounds.size < 40
      :ending(_) => off_at <= now < off_at + 700 and @game.rounds.size == 40
      :open => now >= off_at + 700 and @game.rounds.size == 40
    }
  }

  if @reopened is not none { return :open }
  on_at = @pressed_at else return :asleep
  off_for = now - on_at - @on_ms()
  if off_for < 0 { return :on(now - on_at) }
  if not @game.is_over() { return :waiting(off_for) }
  if off_for < lid_delay_ms { :ending(off_for) } else { :open }
}

// Returns false if the press did nothing, because the switch is already on or the game is over.
pub fn Session.press(edit self, now: Size, remembered: Memory) -> Bool {
  claim never panics
  claim terminates
  claim result == (old @phase(now) is :asleep | :waiting(_))
  claim if result { @phase(now) == :on(0) } else { identical(self, old self) }
  claim @score(now) == old @score(now)

  // Nothing can be played, or woken, while a remembered game is open.
  claim if old @reopened is not none { not result }

  // A press that ends a wait adds a round, which sets that wait against the guess already sealed.
  claim if old @phase(now) is :waiting(waited_ms) {
    played = old @game.rounds.size
    @game.rounds.size == played + 1
      and @game.rounds[..played] == old @game.rounds
      and @game.rounds[played].guess == old @game.sealed
      and @game.rounds[played].press.wait_ms == waited_ms
  } else {
    identical(@game.rounds, old @game.rounds)
  }

  // Of all the presses that do something, only the fortieth round's leaves a finished game.
  claim if result and @game.rounds.size == 40 { old @game.rounds.size == 39 }

  // A game draws on what was remembered at the press that woke the box, and on nothing later.
  claim @game.memory == if old @phase(now) == :asleep { remembered } else { old @game.memory }

  match @phase(now) {
    :asleep => @game = Game(remembered)
    :waiting(waited_ms) => @game.play(waited_ms)
    :on(_) | :ending(_) | :open => return false
  }

  @pressed_at = now
  true
}

// The points so far, which climb while the switch is on.
pub fn Session.score(self, now: Size) -> Int {
  claim never panics
  claim if @phase(now) is not :on(_) { result == chase.total_points(@rounds()) }
  claim if @phase(now) is :on(elapsed_ms) and not @game.rounds.is_empty() {
    result == chase.total_points(@game.rounds[..@game.rounds.size - 1]) + elapsed_ms / 10
  }

  rounds = @rounds()
  if @phase(now) is :on(elapsed_ms) and not rounds.is_empty() {
    return chase.total_points(rounds[..rounds.size - 1]) + elapsed_ms / ms_per_point
  }

  chase.total_points(rounds)
}

// A point that has been shown is never taken back. A press leaves the score as it is, and this
// covers the time from one press to the next.
pub proof fn score_never_falls(session: Session, now: Size, later: Size) {
  require now <= later
  claim session.score(now) <= session.score(later)
}
