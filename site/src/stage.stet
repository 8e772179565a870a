// The picture of the box, which is all one button.
import ./play
import ./pointer
import ./rules/game { round_count }
import ./scene/scene { Scene }
import ./temper

// This is a game of timing, so a press counts on the way down, and holding a key doesn't repeat it.
pub fn press_key(event: KeyEvent) {
  event.prevent_default()
  if not event.repeat { play.press(event.time_stamp) }
}

fn press_pointer(event: PointerEvent) {
  if pointer.presses_switch(event) { play.press(event.time_stamp) }
}

pub view Stage() {
  <div class="stage" class.open={play.is_open}>
    if not play.is_open {
      <div class="speech" data-longest={temper.longest_remark}>
        <p class="remark">{temper.remark(play.phase, play.rounds, play.is_stranger)}</p>
      </div>
    }
    <button
      id="switch"
      class="plain"
      aria-label="Flip the switch on"
      aria-disabled={play.rounds.size == round_count}
      autofocus
      on.pointerdown={press_pointer(event)}
      on.mousedown={press_pointer(event)}
      on.keydown={if event.key is " " | "Enter" { press_key(event) }}
      on.keyup={if event.key == " " { event.prevent_default() }}
      // A pointer's click doesn't get here, but a screen reader may send a click and nothing else.
      on.click={play.press(event.time_stamp)}
    >
      <Scene session={play.session} phase={play.phase}/>
    </button>
    <p class="sr-only" role="status">{announcement()}</p>
  </div>
}

// What a screen reader says in place of the picture.
fn announcement() -> Text {
  if play.phase == :asleep { return "" }
  if play.is_open { return "The lid is open. The box’s notes follow." }
  round = play.rounds.last() else return "The box is awake."
  "Round {play.rounds.size}: {if round.is_hit() { "caught" } else { "fooled it" }}."
}
