// The report's sentences.
import ../rules/game { round_count }
import ../rules/habit { Habit }
import ../rules/luck

pub table verdict(hits: Int) -> Str {
  0..=13  => "You know the box."
  14..=17 => "You’re a slippery one."
  18..=22 => "You could pass for a coin."
  23..=26 => "You have your tells."
  27..=32 => "You’re a creature of habit."
  else    => "You’re an open book."
}

pub fn comparison_with_a_coin(hits: Int) -> Text {
  misses = round_count - hits
  if hits == misses { return "That’s just what tossing a coin would average." }

  percent = 100.0 * luck.chance_of_at_least(max(hits, misses))
  games = if percent < 1.0 { "under 1%" } else { "{percent.to_fixed(0)}%" }
  how = if hits > misses { "badly" } else { "well" }
  "Tossing a coin would do this {how} in {games} of games."
}

// A habit as a sentence in two halves, which are its cue and what the player does next.
pub fn clauses(habit: Habit) -> (Text, Text) {
  match habit {
    :run(cue, next) if cue.is_empty() => ("Given the choice,", "you go {next.name}")
    :run(cue, next) => ("After {cue.map(wait => "{wait.name}").join("-")},", "you go {next.name}")
    :reaction(was_caught, changes) => (
      if was_caught { "When it catches you," } else { "When you fool it," },
      if changes { "you change pace" } else { "you repeat yourself" },
    )
  }
}

pub fn sentence(habit: Habit) -> Text {
  (cue, response) = clauses(habit)
  "{cue} {response}."
}
