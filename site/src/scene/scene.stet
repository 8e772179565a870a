// The whole picture, from back to front.
import ../rules/session { Phase, Session }
import ./cabinet

pub view Scene(session: Session, phase: Phase) {
  live is_on = phase is :on(_)

  <svg
    viewBox="30 60 660 465"
    aria-hidden="true"
    style.display="block"
    style.width="100%"
    style.height="auto"
    style.overflow="visible"
  >
    <cabinet.Materials/>
    <cabinet.Bulb is_lit={@is_on}/>
    <cabinet.Lever lean={if @is_on { 1.0 } else { 0.0 }}/>
    <cabinet.Body/>
    <cabinet.Lid degrees={0.0}/>
  </svg>
}
