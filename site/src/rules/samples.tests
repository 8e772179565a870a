// Helpers that let a test write its waits in Morse, where "." is short and "-" is long.
import ./game { Game }
import ./habit { Habit }
import ./press { Press, Wait }

pub fn waits_ms(morse: Str) -> List<Size> {
  morse.bytes.map(mark => Size(if mark == '.' { 500 } else { 1500 }))
}

// Presses that all got away.
pub fn presses(morse: Str) -> List<Press> {
  waits_ms(morse).map(wait_ms => Press { wait_ms, was_caught: false })
}

pub fn run(cue: Str, next: Wait) -> Habit { :run(waits_ms(cue).map(press.classify), next) }

pub fn played(waits: [Size]) -> Game {
  var sample = Game()
  for wait_ms in waits { sample.play(wait_ms) }
  sample
}

pub fn game_of(morse: Str) -> Game { played(waits_ms(morse)) }
