// Where the moving parts are at any moment. The finger is an arc that swings round a pivot inside
// the box. Its tip's angle is in degrees, counterclockwise from three o'clock.
import ../rules/chase
import ../rules/game { Game, presses_of }
import ../rules/guess { Guess }
import ../rules/session { Phase, Session }

pub const pivot_x = 355.0
pub const pivot_y = 335.0
pub const finger_radius = 160.0
pub const hinge_x = 622.0
pub const hinge_y = 284.0

const hidden = 8.0
const poised = 98.0
const touching = 106.0
const pushed = 131.0

const retreat_ms = 360
const flinch_ms = 220
const lunge_ms = 450

const lid_clearance = 27.0
const lid_wide_open = 97.0

// `lever` is 1 when the switch is on, and 0 when it's off.
pub data Pose { finger: F64, lever: F64, lid: F64 }

pub fn Pose.new(session: Session, phase: Phase) -> Pose {
  // A box that's sure of the player has its finger at the switch before they press.
  claim if phase is :waiting(waited_ms) and session.game.sealed.confidence == 3 {
    if chase.is_foreseen(session.game.sealed, waited_ms) { result.finger >= poised - 0.001 }
  }

  finger = match phase {
    :asleep | :open => hidden
    :on(elapsed_ms) => attacking(session, elapsed_ms)
    :waiting(waited_ms) => stalking(session.game.sealed, waited_ms)
    :ending(elapsed_ms) => retreating(elapsed_ms)
  }

  Pose {
    finger,
    lever: if phase is :on(_) { min((pushed - finger) / (pushed - touching), 1.0) } else { 0.0 },
    lid: if phase == :open { lid_wide_open } else { lid_resting_on(finger) },
  }
}

// What the page says while the player waits, as in "which has 6 of 10 right. Came in with 38 of
// 40."
spec fn shown_record(game: Game) -> (Int, Int, Int, Int) {
  (followed, memory) = (game.sealed.predictor, game.memory)
  right = followed.right(memory, presses_of(game.rounds))
  (right, game.rounds.size, memory.right(followed), memory.total_rounds())
}

// The moving parts don't give the sealed guess away. Two boxes that show the same record move
// alike, whatever each has guessed, until 350 ms before either expects its press.
pub proof fn lurks_alike(one: Session, other: Session, waited_ms: Size) {
  require shown_record(one.game) == shown_record(other.game)
  require waited_ms + 350 <= min(one.game.sealed.expected_ms, other.game.sealed.expected_ms)
  claim Pose(one, :waiting(waited_ms)) returns _
    and Pose(other, :waiting(waited_ms)) returns _
    and identical(Pose(one, :waiting(waited_ms)), Pose(other, :waiting(waited_ms)))

  // The record settles the confidence, which is all that the finger shows yet.
  prove one.game.sealed.confidence == other.game.sealed.confidence

  // So the two have crept equally far, and the lid only follows the finger.
  chase.creeps_alike(one.game.sealed, other.game.sealed, waited_ms)
}

fn blend(from: F64, to: F64, share: F64) -> F64 { from + (to - from) * share }

fn eased(share: F64) -> F64 { share * share * (3.0 - 2.0 * share) }

fn retreating(elapsed_ms: Int) -> F64 {
  blend(pushed, hidden, eased(chase.progress(elapsed_ms, 0, retreat_ms)))
}

fn stalking(guess: Guess, waited_ms: Int) -> F64 {
  max(retreating(waited_ms), blend(hidden, poised, chase.creep(guess, waited_ms)))
}

// The finger finishes its push at the very moment that the points stop.
fn attacking(session: Session, elapsed_ms: Int) -> F64 {
  on_ms = session.on_ms()
  lunge = blend(hidden, pushed, chase.progress(elapsed_ms, on_ms - lunge_ms, lunge_ms))
  round = session.game.rounds.last() else return lunge
  start = min(stalking(round.guess, round.press.wait_ms), poised)
  if round.is_hit() {
    return blend(start, pushed, chase.progress(elapsed_ms, 0, on_ms))
  }

  max(lunge, blend(start, hidden, eased(chase.progress(elapsed_ms, 0, flinch_ms))))
}

// The tip lifts the lid until it has passed under it, and then the lid rests on the knuckles.
fn lid_resting_on(finger: F64) -> F64 {
  angle = min(finger, 60.0).to_radians()
  across = hinge_x - (pivot_x + finger_radius * angle.cos())
  up = hinge_y - (pivot_y - finger_radius * angle.sin())
  max(0.0, (up.atan2(across) + (lid_clearance / across.hypot(up)).asin()).to_degrees())
}
