// The state of the game on the page.
import ./best
import ./remembered
import ./rules/session { Session }
import ./rules/transcript { Transcript }
import ./sound

// By this far into a wait, nothing is left moving.
const stillness_ms = 6000

pub var session = Session()

// The latest time of any frame or press. They share a clock, but needn't arrive in order.
var now: Size = 0

pub live phase = @session.phase(@now)
pub live rounds = @session.rounds().list()
pub live score = @session.score(@now)
pub live is_on = @phase is :on(_)
pub live is_open = @phase == :open
pub live transcript = if @is_open { @session.transcript() } else { none }
pub live is_looking_back = @session.reopened is not none
pub live is_new_best = @is_open and best.is_new and not @is_looking_back

// Whether the box has no earlier game to go on. Once it's woken, that's settled for the whole game.
// Anyone who opens a remembered game is known to it, so the page keeps its start screen's layout.
pub live is_stranger = if @phase == :asleep {
  remembered.games.is_empty()
} else {
  not @is_looking_back and @session.game.memory.is_empty()
}

// A report that announces a new best is announcing its own score.
tested claim if @is_new_best { best.points == @score }

live is_moving = match @phase {
  :asleep | :open => false
  :on(_) | :ending(_) => true
  :waiting(waited_ms) => waited_ms < max(stillness_ms, @session.game.sealed.expected_ms)
}

fn whole_ms(time_stamp: F64) -> Size {
  time_stamp.round().to_int() else panic("a time stamp is finite")
}

task animate {
  run while @is_moving

  loop {
    frame_at = whole_ms(await Window.next_frame())
    (was_on, was_open) = (@is_on, @is_open)
    @now = max(@now, frame_at)
    if was_on and not @is_on { sound.switch_off() }
    if @is_open and not was_open { sound.lid_opens() }
  }
}

// It takes the event's own time, since a busy page may not hear of a press until well after that.
pub fn press(time_stamp: F64) {
  pressed_at = whole_ms(time_stamp)
  if not @session.press(pressed_at, remembered.games) { return }
  @now = max(@now, pressed_at)
  game = @session.game
  if game.is_over() {
    best.save_if_higher(game)
    remembered.add(game)
  }

  sound.switch_on()
  round = @rounds.last() else return
  if round.is_hit() { sound.caught() } else { sound.chime(@session.on_ms()) }
}

// The session has its own copy of the transcript, so another tab can't change it or close it.
pub fn look_at(past: Transcript) {
  claim never uses Storage.set

  @session = Session.looking_at(past)
  sound.lid_opens()
  show_from_the_top()
}

pub fn start_over() {
  claim never uses Storage.set

  @session = Session()
  sound.chime.stop()
  show_from_the_top()
}

// The focus goes first, since it scrolls to the box, and would leave the scoreboard off the screen.
fn show_from_the_top() {
  Window.focus("switch")
  Window.scroll("html", 0, 0)
}
