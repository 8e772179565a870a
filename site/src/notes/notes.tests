import test_tabs { BrowserTab, css, in_row }
import ../player {
  habit_lines, open_finished, open_finished_after, open_finished_exactly, sample_game, scoreboard,
}
import ../rules/samples { all_long, all_short, zigzag }

with test_tabs

// The rounds that have a mark of this kind in one line's strip.
fn marked_rounds(tab: BrowserTab, line: Int, kind: Str) -> List<Int> {
  List
    .filled_by(40, i => i + 1)
    .filter(
      round => tab.count(css(".finding:nth-child({line}) {kind}[x='{(round - 1) * 10}']")) == 1
    )
}

// The figures in this file were worked out separately from the page's code.
test "the report lists each habit, with how often and where it betrayed the player" {
  set_time_limit(120s)
  tab = open_finished(sample_game)
  expect tab.texts(css("h2")) == ["You’re a creature of habit."]
  expect tab.texts(css(".summary")) == [
    "The box caught you in 31 of 40 rounds. Tossing a coin would do this badly in under 1% of games.",
  ]
  expect tab.texts(css(".finding")) == [
    "After short-long, you go short. You did that 11 times out of 13. 8 hits in 9 bets",
    "After long-short, you go short. You did that 10 times out of 13. 7 hits in 9 bets",
    "Given the choice, you go short. You did that 25 times out of 40. 7 hits in 13 bets",
    "After short-short, you go long. You did that 10 times out of 10. 6 hits in 6 bets",
    "After long, you go short. You did that 13 times out of 15. 1 hit in 1 bet",
    "Blind guesses With no habit to go on, it guesses short. 2 hits in 2 bets",
  ]
  expect tab.texts(css(".total .hits")) == ["31 hits in 40 bets"]
  expect scoreboard(tab)[2] == "31" and tab.count(css(".cell.hit")) == 31
  expect marked_rounds(tab, 1, ".bet") == [16, 18, 21, 24, 28, 31, 33, 36, 39]
  expect marked_rounds(tab, 1, ".won") == [16, 18, 21, 28, 31, 33, 36, 39]
}

test "the heading follows the times caught" {
  set_time_limit(120s)
  (morse, points, caught, heading) = each(
    ("--..-.--...--.--...-.---................", "5,365", "13", "You know the box."),
    ("--..-.--...--.--...-.--.................", "5,138", "14", "You’re a slippery one."),
    ("--..-.--...--.---.-.-.-.-.-.-.-.-.-.-.-.", "3,830", "20", "You could pass for a coin."),
    ("--..-.--...--.--........................", "3,980", "21", "You could pass for a coin."),
    ("--..-.--...--...........................", "3,050", "26", "You have your tells."),
    ("--..-.--...-----------------------------", "2,840", "27", "You’re a creature of habit."),
    ("--..-.----------------------------------", "1,830", "32", "You’re a creature of habit."),
    ("--..-.-.................................", "1,620", "33", "You’re an open book."),
  )
  tab = open_finished_exactly(morse)
  expect scoreboard(tab) == ["40 / 40", points, caught] and tab.texts(css("h2")) == [heading]
}

test "the rounds that Four back guessed are listed under its habits, and not as blind guesses" {
  set_time_limit(120s)
  tab = open_finished("----.".repeat(8))
  expect tab.texts(css("tbody tr"))[0] == "Four back What follows your last four 36 25 25"
  expect habit_lines(tab) == [
    "Given the choice, you go long. 10 hits in 13 bets",
    "After long-long-long-short, you go long. 5 hits in 5 bets",
    "After long-long-short-long, you go long. 5 hits in 5 bets",
    "After long-short-long-long, you go long. 5 hits in 5 bets",
    "After short-long-long-long, you go long. 5 hits in 5 bets",
    "After long-long-long-long, you go short. 5 hits in 5 bets",
    "Blind guesses 0 hits in 2 bets",
  ]
  expect marked_rounds(tab, 6, ".won") == [20, 25, 30, 35, 40]
  expect marked_rounds(tab, 7, ".bet") == [1, 2]
  expect tab.count(css(".habit-card .arrow + .long")) == 2
  expect tab.count(css(".mood-smug")) == 1
}

test "a player who beats the box is told so, and which habits didn't hold" {
  set_time_limit(120s)
  tab = open_finished("--..-.-..--.---.....-.--.-..-----..-...-")
  expect tab.texts(css("h2")) == ["You know the box."]
  expect tab.count(css(".mood-sulking")) == 1
  expect tab.texts(css(".finding"))[..2] == [
    "When you fool it, you change pace. You did that 12 times out of 27, so it didn’t hold over the whole game. 4 hits in 12 bets",
    "When it catches you, you change pace. You did that 8 times out of 12. 3 hits in 6 bets",
  ]
}

test "a habit is judged by the whole game, and not by how the game ended" {
  set_time_limit(120s)
  tab = open_finished_exactly(".." + "-".repeat(20) + ".".repeat(18))
  expect scoreboard(tab) == ["40 / 40", "1,050", "35"]
  lines = tab.texts(css(".finding"))
  expect lines.filter(line => line.starts_with("Given the choice")) == [
    "Given the choice, you go long. You did that 20 times out of 40, so it didn’t hold over the whole game. 17 hits in 19 bets",
    "Given the choice, you go short. You did that 20 times out of 40, so it didn’t hold over the whole game. 0 hits in 2 bets",
  ]
  expect tab.texts(in_row("When it catches you, you repeat yourself.", css(".evidence")))
    == ["You did that 32 times out of 34."]
  expect not tab.has_text(css(".notes"), "shook")
}

test "the report counts this game alone, and says what came from the earlier one" {
  set_time_limit(120s)
  tab = open_finished_after([all_long], all_long)
  expect tab.texts(css(".finding")) == [
    "Given the choice, you go long. You did that 40 times out of 40. In earlier games, 40 out of 40. 40 hits in 40 bets",
  ]
  expect tab.texts(css("tbody tr > :nth-child(2)")) == List.filled(6, "40")
  expect tab.texts(css("tbody i")) == List.filled(6, "Came in with 38 of 40.")
  expect tab.has_text(css(".explanation"), "counting what it came in with from earlier games")
}

test "a habit from an earlier game may not hold, and a new one has no past" {
  set_time_limit(120s)
  tab = open_finished_after([all_short], all_long)
  expect scoreboard(tab) == ["40 / 40", "930", "36"]
  expect tab.texts(css(".finding")) == [
    "After long, you go long. You did that 39 times out of 39. 36 hits in 36 bets",
    "Given the choice, you go short. You did that 0 times out of 40, so it didn’t hold over the whole game. In earlier games, 40 out of 40. 0 hits in 4 bets",
  ]
}

test "a habit that was kept once out of once did hold" {
  set_time_limit(120s)
  tab = open_finished_after([zigzag], "." + all_long[1..])
  expect scoreboard(tab) == ["40 / 40", "910", "36"]
  expect tab.texts(css(".finding")).has(
    "After short, you go long. You did that 1 time out of 1. In earlier games, 20 out of 20. 1 hit in 1 bet"
  )
  expect tab.texts(css(".finding h4")).last() == "Blind guesses"
  expect marked_rounds(tab, tab.count(css(".finding")), ".bet").first() == 1
}
