// The whole picture, from back to front.
import ../rules/session { Phase, Session }
import ./cabinet
import ./finger { Finger }
import ./pose { Pose }

pub view Scene(session: Session, phase: Phase) {
  live parts = Pose(session, phase)

  <svg viewBox="30 60 660 465" aria-hidden="true">
    <cabinet.Materials/>
    <cabinet.Bulb is_lit={phase is :on(_)}/>
    <cabinet.Lever lean={@parts.lever}/>
    <Finger degrees={@parts.finger}/>
    <cabinet.Body/>
    <cabinet.Lid degrees={@parts.lid}/>
  </svg>
}
