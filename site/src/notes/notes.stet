// The closing report, on a sheet of the box's notepaper.
import ../rules/report
import ../rules/transcript { Transcript }
import ./habits { Habits }
import ./standings { Standings }
import ./wording

// Its children are the buttons that go under the verdict.
pub view Notes(game: Transcript, children: view()) {
  live hits = report.total_hits(game.rounds)

  <article class="notes light" aria-label="The box’s notes">
    <header>
      <h2>{wording.verdict(@hits)}</h2>
      <p class="summary">
        "The box caught you in "
        <strong>"{@hits} of {game.rounds.size}"</strong>
        " rounds. {wording.comparison_with_a_coin(@hits)}"
      </p>
      <div class="row">children()</div>
    </header>
    <section>
      <h3>"The habits it found"</h3>
      <p class="explanation">
        "Each strip is your forty rounds. The tall marks are where the box bet on that habit, and the solid ones are where it betrayed you."
      </p>
      <Habits game={game}/>
    </section>
    <section>
      <h3>"How it guessed"</h3>
      <p class="explanation">{wording.how_it_guessed(game.earlier_games)}</p>
      <Standings game={game}/>
    </section>
  </article>
}
