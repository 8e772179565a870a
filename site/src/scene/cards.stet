// The player's worst habits, which spring out of the open box on cards.
import ../notes/wording
import ../rules/game { Round }
import ../rules/habit { Habit }
import ../rules/press { Wait }
import ../rules/report
import ./pose { hinge_y }

// Where a card ends up, and where its spring is fixed in the box.
data Perch { x: F64, y: F64, tilt: Int, root_x: F64 }

const perches: List<Perch> = [
  Perch { x: 235.0, y: 105.0, tilt: -7, root_x: 400.0 },
  Perch { x: 455.0, y: 82.0, tilt: 2, root_x: 400.0 },
  Perch { x: 522.0, y: 200.0, tilt: 6, root_x: 500.0 },
]

const coil_length = 11.0
const mark_spacing = 29

pub view Cards(rounds: List<Round>) {
  live worst = report.worst_betrayals(rounds)

  for rank, betrayal in @worst key rank {
    <Card rank={rank}><Boast habit={betrayal.habit} hits={betrayal.hits}/></Card>
  }
  if @worst.is_empty() {
    <Card rank={0}>
      <text y="-5">"I’ve got nothing " <tspan x="0" dy="21">"on you."</tspan></text>
    </Card>
  }
}

view Card(rank: Int, children: view()) {
  perch = perches[rank]

  <g class="popping" style.animation-delay="{400 + rank * 180}ms">
    <Spring perch={perch}/>
    <g class="habit-card" transform="translate({perch.x} {perch.y}) rotate({perch.tilt})">
      <rect class="paper" x="-98" y="-46" width="196" height="92" rx="6"/>
      children()
    </g>
  </g>
}

view Spring(perch: Perch) {
  (across, down) = (perch.x - perch.root_x, perch.y - hinge_y)
  coils = (across.hypot(down) / coil_length).to_int_clamped(1, 100)

  <path
    class="spring"
    transform="translate({perch.root_x} {hinge_y}) rotate({down.atan2(across).to_degrees()})"
    d={"M -16 -9" + " c 14 0 14 18 6 18 s -8 -18 5 -18".repeat(coils)}
  />
}

view Boast(habit: Habit, hits: Int) {
  if habit is :run(cue, next) and not cue.is_empty() {
    <Run cue={cue} next={next}/>
  } else {
    (cue, response) = wording.clauses(habit)
    <text y="-19">{cue}</text>
    <text y="2">{response}</text>
  }
  <text class="betrayals" y="32">"betrayed you {hits}×"</text>
}

view Run(cue: List<Wait>, next: Wait) {
  <g transform="translate({-(cue.size + 1) * mark_spacing / 2} -14)">
    for i, wait in cue key i { <Mark wait={wait} x={i * mark_spacing}/> }
    <path class="arrow" d="M {cue.size * mark_spacing - 8} 0 h 16 m -6 -6 l 6 6 l -6 6"/>
    <Mark wait={next} x={(cue.size + 1) * mark_spacing}/>
  </g>
}

view Mark(wait: Wait, x: Int) {
  match wait {
    :short => <circle class="short" cx={x} r="8"/>
    :long => <rect class="long" x={x - 13} y="-5" width="26" height="10" rx="5"/>
  }
}
