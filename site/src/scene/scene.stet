// The whole picture, from back to front.
import ../rules/chase
import ../rules/session { Phase, Session }
import ../temper
import ./cabinet
import ./cards { Cards }
import ./eyes { Eyes }
import ./finger { Finger }
import ./meter { Meter }
import ./pose { Pose }

pub view Scene(session: Session, phase: Phase) {
  live parts = Pose(session, phase)

  // While the switch is on, the meter holds the wait that has just ended.
  live waited_ms: Int? = match phase {
    :waiting(ms) => ms
    :on(_) => session.rounds().last().map(round => Int(round.press.wait_ms))
    :asleep | :ending(_) | :open => none
  }

  <svg viewBox="30 60 660 465" aria-hidden="true">
    <cabinet.Materials/>
    <cabinet.Bulb is_lit={phase is :on(_)}/>
    <cabinet.Lever lean={@parts.lever}/>
    <Finger degrees={@parts.finger}/>
    if phase == :open { <Cards rounds={session.rounds()}/> }
    <cabinet.Body/>
    <Eyes mood={temper.mood(phase, session.rounds())}/>
    <Meter waited_ms={@waited_ms}/>
    <cabinet.Lid degrees={@parts.lid} is_thrown={phase == :open}/>
    if session.rounds().last() is some(round) and phase != :open {
      <Outcome
        key={session.rounds().size}
        is_hit={round.is_hit()}
        points={chase.last_points(session.rounds())}
      />
    }
  </svg>
}

// This floats up from the switch after each press.
view Outcome(is_hit: Bool, points: Int) {
  <text class="outcome" class.caught={is_hit} x="205" y="150">
    if is_hit { "Caught! +{points}" } else { "Fooled it! +{points}" }
  </text>
}
