// The part of the start screen that says which games the box remembers.
import ./remembered

pub view Recollection() {
  games = remembered.games.games

  if games.is_empty() { return }

  <section class="recollection" aria-label="What the box remembers">
    <p>"It remembers your last {if games.size == 1 { "game" } else { "{games.size} games" }}."</p>
    <ol class="light">
      for i, past in games key i {
        <li>
          <b>"{past.points.with_commas()} points"</b>
          " caught {past.times_caught().with_noun("time", "times")}"
        </li>
      }
    </ol>
    // The mouse never gives it the focus, or a Space meant for the switch could erase the games.
    <button class="small" on.mousedown={event.prevent_default()} on.click={forget()}>
      "Forget me"
    </button>
  </section>
}

fn forget() {
  remembered.forget()
  Window.focus("switch")
}
