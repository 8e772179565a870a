import test_tabs { BrowserTab, css, in_row }
import ../player { open_finished, open_finished_exactly, sample_game, scoreboard }
import ../rules/samples { drawn_morse, memorized, zigzag }

with test_tabs

const nothing_on_you = "I’ve got nothing on you."

// A selector for the card of this rank, counting from 0.
fn card_at(rank: Int) -> Text { ":not(.popping){" + .popping".repeat(rank + 1)} .habit-card" }

// The marks and the arrow that a card draws, in the document's order.
fn symbols(tab: BrowserTab, card: Str) -> List<Text> {
  List.filled_by(
    tab.count(css("{card} g > *")),
    i => tab.attribute(css("{card} g > :nth-child({i + 1})"), "class")
      else panic("each has a class"),
  )
}

// What each card shows, with any drawing put into the report's words.
fn read_cards(tab: BrowserTab) -> List<Text> {
  List.filled_by(tab.count(css(".habit-card")), rank => {
    drawn = symbols(tab, card_at(rank)).join("-").replace("-arrow-", ", you go ")
    written = tab.texts(css("{card_at(rank)} text")).join(" ")
    if drawn.is_empty() { written } else { "After {drawn} {written}" }
  })
}

test "the lid opens on the three worst habits" {
  set_time_limit(120s)
  tab = open_finished(sample_game)
  expect tab.count(css(".lid.thrown")) == 1
  expect tab.texts(css(".habit-card text")) == [
    "betrayed you 8×", "betrayed you 7×", "Given the choice,", "you go short", "betrayed you 7×",
  ]

  // The first two cards are short-long and long-short, and both lead to short.
  expect tab.count(css(".habit-card .paper + g > .short + .long + .arrow + .short")) == 1
  expect tab.count(css(".habit-card .paper + g > .long + .short + .arrow + .short")) == 1
}

test "a habit that never betrayed the player is in the report, but gets no card" {
  set_time_limit(120s)
  tab = open_finished_exactly(zigzag)
  expect read_cards(tab)
    == ["After long, you go short betrayed you 17×", "After short, you go long betrayed you 17×"]
  expect tab.texts(in_row("Given the choice, you go short.", css(".hits"))) == ["0 hits in 2 bets"]
  expect tab.texts(css(".total .hits")) == ["37 hits in 40 bets"]
}

test "the box has nothing on a player who's never caught" {
  set_time_limit(120s)
  tab = open_finished_exactly(memorized)
  expect read_cards(tab) == [nothing_on_you]
  headings = tab.texts(css(".finding h4"))
  expect headings.size == 17 and headings[16] == "Blind guesses"
  expect tab.texts(css(".total .hits")) == ["0 hits in 40 bets"]
}

test "the box has nothing on a player who's only caught by blind guesses" {
  set_time_limit(120s)
  tab = open_finished_exactly("..---.-.-...---..--.--...-.-..----...-.-")
  expect read_cards(tab) == [nothing_on_you]
  expect scoreboard(tab)[2] == "2"
  expect tab.texts(in_row("Blind guesses", css(".hits"))) == ["2 hits in 7 bets"]
}

test "the cards are the report's first three habits that had a hit, with the same counts" {
  set_time_limit(120s)
  tab = open_finished_exactly(drawn_morse(u32(each(0..40))))
  counts = tab.texts(css(".finding .hits b"))
  var expected = List<Text>()
  for line, heading in tab.texts(css(".finding h4")) {
    (hits, _) = counts[line].cut(' ')
    if heading == "Blind guesses" or hits == "0" { continue }
    expected.push("{heading.replace(".", "")} betrayed you {hits}×")
  }

  if expected.is_empty() { expected.push(nothing_on_you) }
  expect read_cards(tab) == expected.first_items(3)
}

// Whether the screen has each card's drawing from left to right, in the order that it's read here.
fn are_drawn_in_order(tab: BrowserTab) -> Bool {
  tab.set_reduced_motion(true)  // A card has no size as it starts to spring out.
  for rank in 0..tab.count(css(".habit-card")) {
    if symbols(tab, card_at(rank)).is_empty() { continue }
    boxes = tab.bounding_boxes(css("{card_at(rank)} g > *"))
    for i in 1..boxes.size {
      if boxes[i].x < boxes[i - 1].x + boxes[i - 1].width { return false }
    }
  }

  true
}

test "a card draws its cue oldest first, then the arrow, then the wait that follows" {
  set_time_limit(120s)
  tab = open_finished_exactly(sample_game)
  expect are_drawn_in_order(tab)
  expect symbols(tab, card_at(0)) == ["short", "long", "arrow", "short"]
  expect symbols(tab, card_at(1)) == ["long", "short", "arrow", "short"]
  expect read_cards(tab) == [
    "After short-long, you go short betrayed you 8×",
    "After long-short, you go short betrayed you 7×",
    "Given the choice, you go short betrayed you 7×",
  ]
}

test "the longest cues are drawn in order too" {
  set_time_limit(120s)
  tab = open_finished_exactly("----.".repeat(8))
  expect are_drawn_in_order(tab)
  expect symbols(tab, card_at(1)) == ["long", "long", "long", "short", "arrow", "long"]
  expect symbols(tab, card_at(2)) == ["long", "long", "short", "long", "arrow", "long"]
}
