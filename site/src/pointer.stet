// Follows each click or tap from when it begins, so that it does one thing at most. The browser
// sends its click at the end, to whatever is under a finger by then.
import browser

// A touch screen may hold a click back, to see whether it's a double tap.
const longest_click_delay_ms = 500.0

// The second half of a slow double click comes within this.
const rest_ms = 600.0

// A click or a tap. Once it's spent, its click goes nowhere.
type Gesture { released_at: F64? = none, is_spent: Bool = false }

// A mouse, a finger and a pen can all be down at once, so each kind has its own latest gesture.
var gestures = Map<Text, Gesture>()
var current_kind = ""

// When the latest gesture began.
var began_at = 0.0

// The start screen ignores a gesture that began before this.
pub var rest_ends_at = 0.0

// These hear of each event before any control in the room does.
pub fn watch(room: HTMLElement) {
  room.on_pointerdown(event => go_down(event.pointer_type, event), capture: true)
  room.on_pointerup(event => come_up(event.pointer_type, event), capture: true)
  room.on_click(event => finish(event), capture: true)

  // There's no pointerdown or pointerup for the left button while another is held.
  room.on_mousedown(event => if event.buttons > 1 { go_down("mouse", event) }, capture: true)
  room.on_mouseup(event => if event.buttons > 1 { come_up("mouse", event) }, capture: true)
}

fn go_down(kind: Str, event: MouseEvent) {
  if event.button != 0 { return }
  @current_kind = kind
  @gestures[kind] = Gesture {}
}

fn come_up(kind: Str, event: MouseEvent) {
  if event.button != 0 { return }
  @current_kind = kind
  if edit @gestures.get(kind) is some(gesture) { gesture.released_at = event.time_stamp }
}

// A key or a screen reader sends a click that's the end of no gesture, and that always counts.
fn finish(click: MouseEvent) {
  if click.detail == 0 { return }
  gesture = @gestures.get(@current_kind) else return
  released_at = gesture.released_at else return
  if gesture.is_spent and click.time_stamp - released_at < longest_click_delay_ms {
    click.stop_propagation()
  }

  _ = @gestures.swap_remove(@current_kind)
}

// For a control that acts on the way down. Returns false if the gesture has been spent already.
pub fn spend() -> Bool {
  edit gesture = @gestures.get(@current_kind) else return false
  not replace(edit gesture.is_spent, true)
}

// A page test's clock doesn't date the events that `watch` hears, so a handler gives the time.
pub fn note_beginning(time_stamp: F64) { @began_at = time_stamp }

// A mousedown comes before every gesture's click, and to the same place. It would also give the
// button the focus, so that the next Space pressed it.
pub fn ignore_if_begun_before(time_stamp: F64, mousedown: PointerEvent) {
  if @began_at >= time_stamp { return }
  _ = spend()
  mousedown.prevent_default()
}

// A key's click starts no rest, since no pointer is about to press again.
pub fn rest_after(click: PointerEvent) {
  if click.click_count > 0 { @rest_ends_at = click.time_stamp + rest_ms }
}
