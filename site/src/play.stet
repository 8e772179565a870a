// The state of the game on the page.
import ./best
import ./rules/chase
import ./rules/session { Session }

// By this far into a wait, nothing is left moving.
const stillness_ms = 6000

pub var session = Session()
var now = 0

pub live phase = @session.phase(@now)
pub live rounds = @session.game.rounds
pub live score = @session.score(@now)
pub live is_on = @phase is :on(_)
pub live is_open = @phase == :open

live is_moving = match @phase {
  :asleep | :open => false
  :on(_) | :ending(_) => true
  :waiting(waited_ms) => waited_ms < max(stillness_ms, @session.game.sealed.expected_ms)
}

fn read_clock() { @now = Clock.monotonic_micros() / 1000 }

task animate {
  run while @is_moving

  loop {
    _ = await Window.next_frame()
    read_clock()
  }
}

pub fn press() {
  read_clock()
  if not @session.press(@now) { return }
  if @session.game.is_over() { best.record(chase.total_points(@rounds)) }
}

pub fn start_over() {
  @session = Session()
  Window.focus("switch")
}
