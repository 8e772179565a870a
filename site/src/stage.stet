// The picture of the box, which is all one button.
import ./play
import ./scene/scene { Scene }
import ./temper

// This is a game of timing, so a press counts on the way down, and holding a key doesn't repeat it.
pub fn press_key(event: KeyEvent) {
  event.prevent_default()
  if not event.repeat { play.press() }
}

pub view Stage() {
  <div class="stage" class.open={play.is_open}>
    <button
      id="switch"
      class="plain"
      aria-label="Flip the switch on"
      aria-disabled={play.session.game.is_over()}
      autofocus
      on.pointerdown={if event.button == 0 { play.press() }}
      on.keydown.space={press_key(event)}
      on.keydown.enter={press_key(event)}
      on.keyup={if event.key == " " { event.prevent_default() }}
      // A screen reader may click with neither a pointer nor a key.
      on.click={if event.click_count == 0 { play.press() }}
    >
      <Scene session={play.session} phase={play.phase}/>
    </button>
    if not play.is_open {
      <p class="remark">{temper.remark(play.phase, play.rounds)}</p>
    }
  </div>
}
