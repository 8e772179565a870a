// The closing report, on a sheet of the box's notepaper.
import ../pointer
import ../rules/report
import ../rules/transcript { Transcript }
import ./habits { Habits }
import ./standings { Standings }
import ./wording

// The sheet waits for the lid, and then fades in.
const delay_ms = 500.0
const fade_ms = 600.0

// Its children are the buttons that go under the verdict.
pub view Notes(transcript: Transcript, children: view()) {
  live hits = report.total_hits(transcript.rounds)

  // A click or tap that begins before this is made without a good look at the buttons.
  var in_full_view_at = F64.infinity()

  task time_arrival {
    drawn_at = await Window.next_frame()
    @in_full_view_at = if Window.matches_media("(prefers-reduced-motion: no-preference)") {
      // The animation doesn't start until that frame is done, which takes a slow phone a while.
      (await Window.next_frame()) + delay_ms + fade_ms
    } else {
      drawn_at
    }
  }

  <article
    class="notes light"
    aria-label="The box’s notes"
    style.animation-delay="{delay_ms}ms"
    style.animation-duration="{fade_ms}ms"
    on.mousedown={pointer.guard_report(event, @in_full_view_at)}
  >
    <header>
      <h2>{wording.verdict(@hits)}</h2>
      <p class="summary">
        "The box caught you in "
        <strong>"{@hits} of {transcript.rounds.size}"</strong>
        " rounds. {wording.comparison_with_a_coin(@hits)}"
      </p>
      <div class="row">children()</div>
    </header>
    <section>
      <h3>"The habits it found"</h3>
      <p class="explanation">
        "Each strip is your forty rounds. The tall marks are where the box bet on that habit, and the solid ones are where it betrayed you."
      </p>
      <Habits transcript={transcript}/>
    </section>
    <section>
      <h3>"How it guessed"</h3>
      <p class="explanation">{wording.how_it_guessed(transcript.earlier_games)}</p>
      <Standings transcript={transcript}/>
    </section>
  </article>
}
