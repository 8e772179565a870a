import test_tabs { BrowserTab, css, role }
import ./player { open_awake, play }

with test_tabs

// Reads a row of the first strip as Morse. The strip's first child is its labels.
fn marks(tab: BrowserTab, row: Int) -> Text {
  var morse = ""
  for round in 1..=tab.count(css(".played")) {
    is_long = tab.count(css(".played:nth-child({round + 1}) .long:nth-child({row})")) == 1
    morse.add(if is_long { "-" } else { "." })
  }

  morse
}

test "the tape shows each guess above the wait that followed it" {
  tab = open_awake()
  play(tab, "...------.")
  expect marks(tab, 1) == ".......---"
  expect marks(tab, 2) == "...------."
  expect tab.count(css(".cell.hit")) == 5
  expect tab.count(role(:img, "Round 4: guessed short, was long")) == 1
  expect tab.texts(css(".following"))
    == ["Following its best predictor, One back, which has 6 of 10 right."]
}

test "the next guess is there, but can't be read" {
  tab = open_awake()
  play(tab, "--")
  expect tab.count(role(:img, "Round 3: the guess is sealed")) == 1
  expect tab.count(css(".cell .mark")) == 4
}
