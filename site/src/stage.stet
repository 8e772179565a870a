// The picture of the box, which is all one button.
import ./play
import ./scene/scene { Scene }
import ./temper

// This is a game of timing, so a press counts on the way down, and holding a key doesn't repeat it.
pub fn press_key(event: KeyEvent) {
  event.prevent_default()
  if not event.repeat { play.press() }
}

pub view Stage() {
  var has_pointer_pressed = false

  fn press_pointer(event: PointerEvent) {
    if event.button != 0 { return }
    @has_pointer_pressed = true
    play.press()
  }

  // A pointer's click has already counted, but a screen reader may send a click and nothing else.
  fn click(event: PointerEvent) {
    if event.click_count == 0 or not @has_pointer_pressed { play.press() }
    @has_pointer_pressed = false
  }

  <div class="stage" class.open={play.is_open}>
    <button
      id="switch"
      class="plain"
      aria-label="Flip the switch on"
      aria-disabled={play.session.game.is_over()}
      autofocus
      on.pointerdown={press_pointer(event)}
      on.keydown={if event.key is " " | "Enter" { press_key(event) }}
      on.keyup={if event.key == " " { event.prevent_default() }}
      on.click={click(event)}
    >
      <Scene session={play.session} phase={play.phase}/>
    </button>
    if not play.is_open {
      <p class="remark">{temper.remark(play.phase, play.rounds)}</p>
    }
    <p class="sr-only" role="status">{announcement()}</p>
  </div>
}

// What a screen reader says in place of the picture.
fn announcement() -> Text {
  if play.phase == :asleep { return "" }
  if play.is_open { return "The lid is open. The box’s notes follow." }
  round = play.rounds.last() else return "The box is awake."
  "Round {play.rounds.size}: {if round.is_hit() { "caught" } else { "fooled it" }}."
}
