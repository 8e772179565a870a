import test_tabs { BrowserTab, css, wait }
import ./player { open_awake, open_finished_exactly, play_exactly, scoreboard }
import ./rules/samples { drawn_morse, game_of }

test "the box gloats for a moment after a hit, and is startled by a miss" {
  expect mood(:waiting(100), game_of(".").rounds) == :smug
  expect mood(:waiting(900), game_of(".").rounds) == :watchful
  expect mood(:on(100), game_of("-").rounds) == :startled
  expect mood(:waiting(100), game_of("-").rounds) == :watchful
}

test "the streaks that it mentions are real" {
  expect remark(:on(0), game_of("-----").rounds, true) == "That’s 3 in a row."
  expect remark(:on(0), game_of("--..").rounds, true) == "4 in a row? Who are you?"
}

test "no remark is longer than the one that the stage has room for" (
  seed: u32,
  phase: Phase,
  is_stranger: Bool,
) {
  rounds = game_of(drawn_morse(seed)).rounds
  for played in 0..=40 {
    expect remark(phase, rounds[..played], is_stranger).char_count() <= longest_remark.char_count()
  }
}

fn said(tab: BrowserTab) -> List<Text> { tab.texts(css(".remark")) }

fn has_mood(tab: BrowserTab, mood: Mood) -> Bool { tab.count(css(".mood-{mood.name}")) == 1 }

test "the box watches for five seconds, and then gets groggy" with test_tabs {
  tab = open_awake()
  expect tab.texts(css(".stage [role='status']")) == ["The box is awake."]
  wait(4900ms)
  expect has_mood(tab, :watchful) and said(tab) == ["Go on, then. Short wait, or long?"]
  wait(200ms)
  expect has_mood(tab, :groggy) and said(tab) == ["Take your time. It’s a long one either way."]
}

test "it makes excuses when it's fooled, and gloats when it's right" with test_tabs {
  tab = open_awake()
  for expected in [
    "I wasn’t ready.",
    "That’s not like you.",
    "No.",
    "I was expecting you.",
    "That’s 3 in a row.",
    "Good night.",
  ] {
    play_exactly(tab, [1500])
    expect said(tab) == [expected]
  }
}

test "the open box sulks unless it won more than half of the rounds" with test_tabs {
  set_time_limit(120s)
  (morse, caught, expected) = each(
    ("--..-.--...--.---.-.-.-.-.-.-.-.-.-.-.-.", "20", Mood.sulking),
    ("--..-.--...--.--........................", "21", Mood.smug),
  )
  tab = open_finished_exactly(morse)
  expect scoreboard(tab)[2] == caught and has_mood(tab, expected)
}
