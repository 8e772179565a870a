// The picture of the box, which is all one button.
import ./play
import ./rules/game { round_count }
import ./scene/scene { Scene }
import ./temper

// A touch screen may hold a click back, to see whether it's a double tap.
const longest_click_delay_ms = 500.0

// This is a game of timing, so a press counts on the way down, and holding a key doesn't repeat it.
pub fn press_key(event: KeyEvent) {
  event.prevent_default()
  if not event.repeat { play.press(event.time_stamp) }
}

pub view Stage() {
  var released_at: F64? = none

  // A pointer's click has already counted, but a screen reader may send a click and nothing else.
  fn click(event: PointerEvent) {
    follows_release = @released_at is some(at) and event.time_stamp - at < longest_click_delay_ms
    if event.click_count == 0 or not follows_release { play.press(event.time_stamp) }
  }

  <div class="stage" class.open={play.is_open}>
    if not play.is_open {
      <div class="speech" data-longest={temper.longest_remark}>
        <p class="remark">
          {temper.remark(play.phase, play.rounds, play.session.game.memory.is_empty())}
        </p>
      </div>
    }
    <button
      id="switch"
      class="plain"
      aria-label="Flip the switch on"
      aria-disabled={play.rounds.size == round_count}
      autofocus
      on.pointerdown={if event.button == 0 { play.press(event.time_stamp) }}
      on.pointerup={@released_at = event.time_stamp}
      on.keydown={if event.key is " " | "Enter" { press_key(event) }}
      on.keyup={if event.key == " " { event.prevent_default() }}
      on.click={click(event)}
    >
      <Scene session={play.session} phase={play.phase}/>
    </button>
    <p class="sr-only" role="status">{announcement()}</p>
  </div>
}

// What a screen reader says in place of the picture.
fn announcement() -> Text {
  if play.phase == :asleep { return "" }
  if play.is_open { return "The lid is open. The box’s notes follow." }
  round = play.rounds.last() else return "The box is awake."
  "Round {play.rounds.size}: {if round.is_hit() { "caught" } else { "fooled it" }}."
}
