import test_tabs { BrowserTab, css, role }
import ./player { open_awake, open_finished_exactly, play, play_exactly, sample_game, scoreboard }
import ./rules/game { Game, presses_of }
import ./rules/memory { Memory }
import ./rules/samples { memorized }

with test_tabs

// Reads a row of the tape as Morse. Each strip's first child is its labels.
fn marks(tab: BrowserTab, row: Int) -> Text {
  var morse = ""
  for index in 0..tab.count(css(".played")) {
    cell = ".strip:nth-child({index / 20 + 1}) .played:nth-child({index % 20 + 2})"
    is_long = tab.count(css("{cell} .long:nth-child({row})")) == 1
    morse.add(if is_long { "-" } else { "." })
  }

  morse
}

test "the tape shows each guess above the wait that followed it" {
  tab = open_awake()
  play(tab, "...------.")
  expect marks(tab, 1) == ".......---"
  expect marks(tab, 2) == "...------."
  expect tab.count(css(".cell.hit")) == 5
  expect tab.count(role(:img, "Round 4: guessed short, was long")) == 1
  expect tab.texts(css(".following"))
    == ["Following its best predictor, One back, which has 6 of 10 right."]
}

test "the next guess is there, but can't be read" {
  tab = open_awake()
  play(tab, "--")
  expect tab.count(role(:img, "Round 3: the guess is sealed")) == 1
  expect tab.count(css(".cell .mark")) == 4
  expect tab.count(css("[class='cell'] > [class='seal']:only-child:empty")) == 1
}

test "the page shows each of forty rounds as the rules played it" {
  set_time_limit(120s)
  morse = sample_game[..39] + "-"
  tab = open_awake()
  var expected = Game(Memory())
  for i, mark in morse.bytes {
    // A wait that's timed even a millisecond out is of the other kind.
    wait_ms: Size = if mark == '.' { 999 } else { 1000 }
    play_exactly(tab, [wait_ms])
    expected.play(wait_ms)

    (round, number) = (expected.rounds[i], i + 1)
    label = "Round {number}: guessed {round.guess.wait.name}, was {round.press.wait().name}"
    expect tab.count(css(".played[aria-label='{label}']")) == 1
    expect tab.texts(css(".stage [role='status']"))
      == ["Round {number}: {if round.is_hit() { "caught" } else { "fooled it" }}."]
    expect scoreboard(tab)[2] == "{expected.rounds.count(played => played.is_hit())}"

    if number == 40 { break }
    leader = expected.sealed.predictor
    right = leader.total_right(Memory(), presses_of(expected.rounds))
    expect tab.texts(css(".following"))
      == ["Following its best predictor, {leader.title}, which has {right} of {number} right."]
  }

  expect marks(tab, 1)
    == expected.rounds.map(round => if round.guess.wait == :short { "." } else { "-" }).join("")
  expect marks(tab, 2) == morse
  expect tab.count(css(".following")) == 0
}

test "a small phone shows the end of a tape that's full of long waits" {
  set_time_limit(120s)
  tab = open_finished_exactly(memorized)
  tab.resize(340, 640)
  last = tab.bounding_box(role(:img, "Round 40: guessed short, was long"))
  expect last.x + last.width <= 340.0
}
