import browser
import icons { Icon }
import widgets/tooltips
import ./play
import ./sound

// The mouse never gives these buttons the focus, or a Space meant for the switch would press them.
pub view Toolbar() {
  if play.phase != :asleep {
    <button
      class="ghost icon"
      aria-label="Start over"
      data-tip="Start over"
      on.mousedown={event.prevent_default()}
      on.click={play.start_over()}
    >
      <Icon name={icons.rotate_ccw}/>
    </button>
  }
  <button
    class="ghost icon"
    aria-label="Mute"
    data-tip="Mute"
    aria-pressed={sound.is_muted}
    on.mousedown={event.prevent_default()}
    on.click={toggle_sound(event)}
  >
    <Icon name={if sound.is_muted { icons.volume_x } else { icons.volume_2 }}/>
  </button>
  <tooltips.Tooltips/>
}

fn toggle_sound(event: PointerEvent) {
  sound.toggle()

  // Someone who reached for the mouse in mid-game still expects Space to flip the switch.
  // Window.focus would scroll the page as well.
  if event.click_count > 0 {
    document.element("button#switch").focus(prevent_scroll: true)
  }
}
