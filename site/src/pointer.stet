// Which clicks and taps count. Each is a gesture, which is followed from when it begins, since the
// browser sends its click at the end, to whatever is under a finger by then.
//
// - A gesture on the switch is a press as it goes down, and does nothing more.
// - The start screen, switch included, ignores one that begins within 0.6 seconds of a click or tap
//   on "Play again" or "Back".
// - The report ignores one that begins before the report has fully appeared.
//
// Every other gesture counts. A key or a screen reader makes none, so its click always counts.
import browser

// The second half of a slow double click comes within this.
const rest_ms = 600.0

// A touch screen may hold a click back, to see whether it's a double tap.
const longest_click_delay_ms = 500.0

// A gesture is fresh from when the finger or the left button goes down, and over once its click has
// come. Pressing the switch spends it, as does coming too soon, and then that click goes nowhere.
type Progress = fresh | spent | over

type Gesture { began_at: F64 = 0.0, released_at: F64? = none, progress: Progress = :over }

// A mouse, a finger and a pen can all be down at once, so each kind has its own latest gesture.
var gestures = Map<Text, Gesture>()

// A tap's mousedown and click look like a mouse's, so they go by the kind that was last heard from.
var current_kind = ""

var rest_ends_at = 0.0

// Whether this pointerdown or mousedown on the switch is a press. The browser sends either or both,
// and the first of them spends the gesture.
pub fn presses_switch(down: PointerEvent) -> Bool {
  // The switch hears of a gesture before the room has dated it, so it goes by the event's own time.
  down.button == 0 and spend() and not is_during_rest(down.time_stamp)
}

// The start screen comes up under the pointer, which may be about to press again. A key's click has
// no count, and starts no rest.
pub fn rest_after(click: PointerEvent) {
  if click.click_count > 0 { @rest_ends_at = click.time_stamp + rest_ms }
}

fn is_during_rest(time_stamp: F64) -> Bool { time_stamp < @rest_ends_at }

pub fn guard_start_screen(mousedown: PointerEvent) {
  if is_during_rest(latest_beginning()) { ignore(mousedown) }
}

pub fn guard_report(mousedown: PointerEvent, in_full_view_at: F64) {
  if latest_beginning() < in_full_view_at { ignore(mousedown) }
}

// The guards take the mousedown, since one comes before every gesture's click, and to the same
// place. It would also give the button the focus, so that the next Space pressed it.
fn ignore(mousedown: PointerEvent) {
  _ = spend()
  mousedown.prevent_default()
}

// Returns false if there's no fresh gesture to spend.
fn spend() -> Bool {
  edit gesture = @gestures.get(@current_kind) else return false
  if gesture.progress != :fresh { return false }
  gesture.progress = :spent
  true
}

// If two kinds are down at once, the guards go by the one that began later.
fn latest_beginning() -> F64 {
  var latest = 0.0
  for _, gesture in @gestures { latest = max(latest, gesture.began_at) }
  latest
}

// The room hands itself to `watch`, and each pointerdown to `date`. It takes both, since only the
// browser's own listeners can hear of an event before the controls do, and a page test's clock
// doesn't date the events that they hear.
pub fn watch(room: HTMLElement) {
  room.on_pointerdown(event => go_down(event.pointer_type, event), capture: true)
  room.on_pointerup(event => come_up(event.pointer_type, event), capture: true)
  room.on_click(event => finish(event), capture: true)

  // There's no pointerdown or pointerup for the left button while another is held.
  room.on_mousedown(event => if event.buttons > 1 { go_down("mouse", event) }, capture: true)
  room.on_mouseup(event => if event.buttons > 1 { come_up("mouse", event) }, capture: true)
}

// A mouse's gesture begins with its first button, even if that isn't the left one.
pub fn date(pointerdown: PointerEvent) {
  kind = if pointerdown.touch { "touch" } else if pointerdown.pen { "pen" } else { "mouse" }
  @gestures.get_or_insert(kind, Gesture {}).began_at = pointerdown.time_stamp
}

fn go_down(kind: Str, event: MouseEvent) {
  if event.button != 0 { return }
  @current_kind = kind
  edit gesture = @gestures.get_or_insert(kind, Gesture {})
  gesture.released_at = none
  gesture.progress = :fresh
}

fn come_up(kind: Str, event: MouseEvent) {
  if event.button != 0 { return }
  @current_kind = kind
  if edit @gestures.get(kind) is some(gesture) { gesture.released_at = event.time_stamp }
}

// A key's click has no count. A screen reader's may have one, but doesn't come just after a
// release.
fn finish(click: MouseEvent) {
  if click.detail == 0 { return }
  edit gesture = @gestures.get(@current_kind) else return
  released_at = gesture.released_at else return
  if gesture.progress == :spent and click.time_stamp - released_at < longest_click_delay_ms {
    click.stop_propagation()
  }

  gesture.progress = :over
}
