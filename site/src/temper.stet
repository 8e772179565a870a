// How the box feels, and what it says. Neither looks at the sealed guess, so neither can leak it.
import ./rules/chase
import ./rules/game { Round, round_count }
import ./rules/report
import ./rules/session { Phase }

const gloat_ms = 650
const patience_ms = 5000

pub type Mood = asleep | groggy | watchful | smug | startled | sulking

pub fn mood(phase: Phase, rounds: [Round]) -> Mood {
  was_hit = rounds.last() is some(round) and round.is_hit()
  match phase {
    :asleep => :asleep
    :on(_) if rounds.is_empty() => :groggy
    :on(_) => if was_hit { :smug } else { :startled }
    :waiting(waited_ms) if waited_ms >= patience_ms => :groggy
    :waiting(waited_ms) => if was_hit and waited_ms < gloat_ms { :smug } else { :watchful }
    :ending(_) | :open => if has_won(rounds) { :smug } else { :sulking }
  }
}

fn has_won(rounds: [Round]) -> Bool { report.total_hits(rounds) > round_count / 2 }

// The stage always has room for this one.
pub const longest_remark = "Take your time. It’s a long one either way."

pub fn remark(phase: Phase, rounds: [Round], is_stranger: Bool) -> Text {
  match phase {
    :asleep => "Please don’t touch the switch."
    :on(_) if rounds.is_empty() => if is_stranger { "Oh. It’s you." } else { "Oh. You again." }
    :waiting(waited_ms) if waited_ms >= patience_ms => longest_remark
    :on(_) | :waiting(_) => retort(rounds)
    :ending(_) | :open => "That’s forty. I took notes."
  }
}

const gloats: List<Text> = [
  "Off.",
  "Knew it.",
  "Right on time.",
  "No.",
  "I was expecting you.",
  "As usual.",
  "Good night.",
]

const excuses: List<Text> = [
  "Hey!",
  "I wasn’t ready.",
  "That’s not like you.",
  "Noted.",
  "My eyes!",
]

fn retort(rounds: [Round]) -> Text {
  last = rounds.last() else return "Go on, then. Short wait, or long?"
  streak = chase.streak(rounds)
  if last.is_hit() {
    if streak % 3 == 0 { "That’s {streak} in a row." } else { gloats[rounds.size % gloats.size] }
  } else {
    if streak >= 3 {
      "{streak} in a row? Who are you?"
    } else {
      excuses[rounds.size % excuses.size]
    }
  }
}
