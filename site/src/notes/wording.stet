// The report's sentences.
import ../rules/game { round_count }
import ../rules/habit { Evidence, Habit }
import ../rules/luck

pub table verdict(hits: Int) -> Str {
  0..=13  => "You know the box."
  14..=17 => "You’re a slippery one."
  18..=22 => "You could pass for a coin."
  23..=26 => "You have your tells."
  27..=32 => "You’re a creature of habit."
  else    => "You’re an open book."
}

pub fn comparison_with_a_coin(hits: Int) -> Text {
  misses = round_count - hits
  if hits == misses { return "That’s just what tossing a coin would average." }

  percent = 100.0 * luck.chance_of_at_least(max(hits, misses))
  games = if percent < 1.0 { "under 1%" } else { "{percent.to_fixed(0)}%" }
  how = if hits > misses { "badly" } else { "well" }
  "Tossing a coin would do this {how} in {games} of games."
}

// A habit as a sentence in two halves, which are its cue and what the player does next.
pub fn clauses(habit: Habit) -> (Text, Text) {
  match habit {
    :run(cue, next) if cue.is_empty() => ("Given the choice,", "you go {next.name}")
    :run(cue, next) => ("After {cue.map(wait => "{wait.name}").join("-")},", "you go {next.name}")
    :reaction(was_caught, changes) => (
      if was_caught { "When it catches you," } else { "When you fool it," },
      if changes { "you change pace" } else { "you repeat yourself" },
    )
  }
}

pub fn sentence(habit: Habit) -> Text {
  (cue, response) = clauses(habit)
  "{cue} {response}."
}

// The box may have bet on a habit for its past alone, so keeping it once out of once is no lapse.
pub fn how_often(now: Evidence, earlier: Evidence) -> Text {
  var text = "You did that {now.kept.with_noun("time", "times")} out of {now.chances}"
  text.add(
    if 2 * now.kept > now.chances { "." } else { ", so it didn’t hold over the whole game." }
  )
  if earlier.chances > 0 {
    text.add(" In earlier games, {earlier.kept} out of {earlier.chances}.")
  }

  text
}

pub fn came_in(right: Int, earlier_games: Int) -> Text? {
  if earlier_games == 0 { return none }
  "Came in with {right} of {earlier_games * round_count}."
}

pub fn how_it_guessed(earlier_games: Int) -> Str {
  if earlier_games == 0 {
    "Six predictors each made a guess before every press. The box followed whichever had been right most often so far, and sealed that guess before you moved."
  } else {
    "Six predictors each made a guess before every press. The box followed whichever had been right most often so far, counting what it came in with from earlier games, and sealed that guess before you moved. The columns count this game alone."
  }
}
