import test_tabs { BrowserTab, css, in_row }
import ../player { open_finished_exactly, scoreboard }
import ../rules/samples { drawn_morse }

with test_tabs

const nothing_on_you = "I’ve got nothing on you."
const never_caught = "--..-.--...--.--...-.---.--..-....----.-"

// A selector for the card of this rank, counting from 0.
fn card_at(rank: Int) -> Text { ":not(.popping){" + .popping".repeat(rank + 1)} .habit-card" }

// The marks and the arrow that a card draws, in the document's order.
fn symbols(tab: BrowserTab, card: Str) -> List<Text> {
  List.filled_by(
    tab.count(css("{card} g > *")),
    i => tab.attribute(css("{card} g > :nth-child({i + 1})"), "class")
      else panic("each has a class"),
  )
}

// What each card shows, with any drawing put into the report's words.
fn read_cards(tab: BrowserTab) -> List<Text> {
  List.filled_by(tab.count(css(".habit-card")), rank => {
    drawn = symbols(tab, card_at(rank)).join("-").replace("-arrow-", ", you go ")
    written = tab.texts(css("{card_at(rank)} text")).join(" ")
    if drawn.is_empty() { written } else { "After {drawn} {written}" }
  })
}

test "a habit that never betrayed the player is in the report, but gets no card" {
  set_time_limit(120s)
  tab = open_finished_exactly(".-".repeat(20))
  expect read_cards(tab)
    == ["After long, you go short betrayed you 17×", "After short, you go long betrayed you 17×"]
  expect tab.texts(in_row("Given the choice, you go short.", css(".hits"))) == ["0 hits in 2 bets"]
  expect tab.texts(css(".total .hits")) == ["37 hits in 40 bets"]
}

test "the box has nothing on a player who's never caught" {
  set_time_limit(120s)
  tab = open_finished_exactly(never_caught)
  expect read_cards(tab) == [nothing_on_you]
  headings = tab.texts(css(".finding h4"))
  expect headings.size == 17 and headings[16] == "Blind guesses"
  expect tab.texts(css(".total .hits")) == ["0 hits in 40 bets"]
}

test "the box has nothing on a player who's only caught by blind guesses" {
  set_time_limit(120s)
  tab = open_finished_exactly("..---.-.-...---..--.--...-.-..----...-.-")
  expect read_cards(tab) == [nothing_on_you]
  expect scoreboard(tab)[2] == "2"
  expect tab.texts(in_row("Blind guesses", css(".hits"))) == ["2 hits in 7 bets"]
}

test "the cards are the report's first three habits that had a hit, with the same counts" {
  set_time_limit(120s)
  tab = open_finished_exactly(drawn_morse(u32(each(0..40))))
  counts = tab.texts(css(".finding .hits b"))
  var expected = List<Text>()
  for line, heading in tab.texts(css(".finding h4")) {
    (hits, _) = counts[line].cut(' ')
    if heading == "Blind guesses" or hits == "0" { continue }
    expected.push("{heading.replace(".", "")} betrayed you {hits}×")
  }

  if expected.is_empty() { expected.push(nothing_on_you) }
  expect read_cards(tab) == expected.first_items(3)
}
