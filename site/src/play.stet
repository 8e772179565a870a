// The state of the game on the page.
import ./best
import ./rules/session { Session }
import ./sound

// By this far into a wait, nothing is left moving.
const stillness_ms = 6000

pub var session = Session()
var now: Size = 0

pub live phase = @session.phase(@now)
pub live rounds = @session.game.rounds
pub live score = @session.score(@now)
pub live is_on = @phase is :on(_)
pub live is_open = @phase == :open

// A report that announces a new best is announcing its own score.
tested claim if @is_open and best.is_new { best.points == @score }

live is_moving = match @phase {
  :asleep | :open => false
  :on(_) | :ending(_) => true
  :waiting(waited_ms) => waited_ms < max(stillness_ms, @session.game.sealed.expected_ms)
}

fn read_clock() { @now = Clock.monotonic_micros() / 1000 }

task animate {
  run while @is_moving

  loop {
    _ = await Window.next_frame()
    (was_on, was_open) = (@is_on, @is_open)
    read_clock()
    if was_on and not @is_on { sound.switch_off() }
    if @is_open and not was_open { sound.lid_opens() }
  }
}

pub fn press() {
  read_clock()
  if not @session.press(@now) { return }
  if @session.game.is_over() { best.record(@session.game) }

  sound.switch_on()
  round = @rounds.last() else return
  if round.is_hit() { sound.caught() } else { sound.chime(@session.on_ms()) }
}

pub fn start_over() {
  @session = Session()
  sound.chime.stop()
  Window.focus("switch")
}
