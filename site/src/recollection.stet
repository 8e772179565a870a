// The part of the start screen that says which games the box remembers.
import icons { Icon }
import ./play
import ./pointer
import ./remembered
import ./rules/memory { PastGame }

pub view Recollection() {
  games = remembered.games.games

  if games.is_empty() { return }

  <section
    class="recollection"
    aria-label="What the box remembers"
    on.mousedown={pointer.guard_start_screen(event)}
  >
    <p>"It remembers your last {if games.size == 1 { "game" } else { "{games.size} games" }}."</p>
    <ol>
      for i, past in games key i {
        <li><Entry past={past}/></li>
      }
    </ol>
    // The mouse never gives it the focus, or a Space meant for the switch could erase the games.
    <button class="small" on.mousedown={event.prevent_default()} on.click={forget()}>
      "Forget me"
    </button>
  </section>
}

view Entry(past: PastGame) {
  points = "{past.points.with_commas()} points"
  caught = "caught {past.times_caught().with_noun("time", "times")}"

  if past.transcript is some(transcript) {
    // As with "Forget me", the mouse never gives it the focus.
    <button
      class="entry plain light"
      aria-label="{points} {caught}. Open this game’s notes"
      on.mousedown={event.prevent_default()}
      on.click={play.look_at(transcript)}
    >
      <b>{points}</b>
      " {caught}"
      <Icon name={icons.chevron_right}/>
    </button>
  } else {
    <div class="entry"><b>{points}</b> " {caught}"</div>
  }
}

fn forget() {
  remembered.forget()
  Window.focus("switch")
}
