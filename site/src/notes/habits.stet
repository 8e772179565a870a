// The list of habits in the report. Between them, its lines account for every round.
import ../rules/game { Round, presses_of }
import ../rules/habit { Habit }
import ../rules/report { Finding }
import ../rules/transcript { Transcript }
import ./wording

const tick_spacing = 10

pub view Habits(transcript: Transcript) {
  <ol>
    for i, finding in report.findings(transcript.rounds) key i {
      <Line finding={finding} transcript={transcript}/>
    }
  </ol>
  <p class="total">
    "In all" <Hits hits={report.total_hits(transcript.rounds)} bets={transcript.rounds.size}/>
  </p>
}

view Line(finding: Finding, transcript: Transcript) {
  <li class="finding">
    <div>
      if finding.habit is some(found) {
        evidence = found.evidence(presses_of(transcript.rounds))
        <h4>{wording.sentence(found)}</h4>
        <p class="evidence">{wording.how_often(evidence, transcript.precedent(found))}</p>
      } else {
        <h4>"Blind guesses"</h4>
        <p class="evidence">"With no habit to go on, it guesses short."</p>
      }
      <Strip habit={finding.habit} rounds={transcript.rounds}/>
    </div>
    <Hits hits={finding.tally.hits} bets={finding.tally.bets}/>
  </li>
}

view Hits(hits: Int, bets: Int) {
  <span class="hits" class.harmless={hits == 0}>
    <b>{hits.with_noun("hit", "hits")}</b> " in {bets.with_noun("bet", "bets")}"
  </span>
}

view Strip(habit: Habit?, rounds: List<Round>) {
  <svg viewBox="-1 -1 {rounds.size * tick_spacing} 14" aria-hidden="true">
    for i, round in rounds key i {
      if round.guess.habit == habit {
        <rect
          class="bet"
          class.won={round.is_hit()}
          x={i * tick_spacing}
          width="7"
          height="12"
          rx="1.5"
        />
      } else {
        <rect x={i * tick_spacing} y="5" width="7" height="2"/>
      }
    }
  </svg>
}
