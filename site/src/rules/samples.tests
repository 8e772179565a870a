// Helpers that let a test write its waits in Morse, where "." is short and "-" is long.
import random
import ./game { Game }
import ./habit { Habit }
import ./press { Press, Wait }

pub fn waits_ms(morse: Str) -> List<Size> {
  morse.bytes.map(mark => Size(if mark == '.' { 500 } else { 1500 }))
}

// Presses that all got away.
pub fn presses(morse: Str) -> List<Press> {
  waits_ms(morse).map(wait_ms => Press { wait_ms, was_caught: false })
}

pub fn run(cue: Str, next: Wait) -> Habit { :run(waits_ms(cue).map(press.classify), next) }

pub fn played(waits: [Size]) -> Game {
  var sample = Game()
  for wait_ms in waits { sample.play(wait_ms) }
  sample
}

pub fn game_of(morse: Str) -> Game { played(waits_ms(morse)) }

// Forty waits in one rhythm and then another, with a few slips, so that only some habits last.
pub fn drawn_morse(seed: u32) -> Text {
  var dice = random.new(seed), morse = ""
  for end in [dice.below(40), 40] {
    rhythm = List.filled_by(1 + dice.below(8), _ => dice.below(2) == 0)
    while morse.size < end {
      is_long = rhythm[morse.size % rhythm.size] != (dice.below(12) == 0)
      morse.add(if is_long { "-" } else { "." })
    }
  }

  morse
}
