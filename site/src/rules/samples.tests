// Helpers that let a test write its waits in Morse, where "." is short and "-" is long.
import random
import ./game { Game }
import ./habit { Habit }
import ./memory { Memory }
import ./press { Press, Wait }

pub fn waits_ms(morse: Str) -> List<Size> {
  morse.bytes.map(mark => Size(if mark == '.' { 500 } else { 1500 }))
}

// Presses that all got away.
pub fn presses(morse: Str) -> List<Press> {
  waits_ms(morse).map(wait_ms => Press { wait_ms, was_caught: false })
}

pub fn run(cue: Str, next: Wait) -> Habit { :run(waits_ms(cue).map(press.classify), next) }

pub fn played(waits: [Size], memory: Memory = Memory()) -> Game {
  var sample = Game(memory)
  for wait_ms in waits { sample.play(wait_ms) }
  sample
}

pub fn game_of(morse: Str, memory: Memory = Memory()) -> Game { played(waits_ms(morse), memory) }

// A stranger earns 685 in this: 225 for two escapes, then three catches at 30, one each at 23 and
// 17, and 33 at 10.
pub const all_long = "-".repeat(40)

pub const all_short = ".".repeat(40)
pub const zigzag = ".-".repeat(20)

// A stranger is never caught in this.
pub const memorized = "--..-.--...--.--...-.---.--..-....----.-"

// What the box remembers once a stranger has played these games in turn.
pub fn memory_of(games: [Str]) -> Memory {
  var kept = Memory()
  for morse in games {
    game = game_of(morse, kept)
    if game.rounds.size != 40 { panic("a sample game has forty waits") }
    kept.add(game.as_past())
  }

  kept
}

// Each game's points and times caught.
pub fn scores(kept: Memory) -> List<(Int, Int)> {
  kept.games.map(past => (Int(past.points), past.times_caught()))
}

// All that was saved of a stranger's all_long, before transcripts were kept.
pub fn saved_without_transcript() -> Text {
  each_press = List.filled_by(40, i => `{"wait_ms":1500,"was_caught":` + "{i >= 2}}")
  `{"games":[{"presses":[` + each_press.join(",") + `],"right":[38,38,38,38,38,38],"points":685}]}`
}

// Forty waits in one rhythm and then another, with a few slips, so that only some habits last.
pub fn drawn_morse(seed: u32) -> Text {
  var dice = random.new(seed), morse = ""
  for end in [dice.below(40), 40] {
    rhythm = List.filled_by(1 + dice.below(8), _ => dice.below(2) == 0)
    while morse.size < end {
      is_long = rhythm[morse.size % rhythm.size] != (dice.below(12) == 0)
      morse.add(if is_long { "-" } else { "." })
    }
  }

  morse
}
