import random
import test_tabs { css, open_tab, wait }
import ./player { lid_opening, open_awake, open_finished, play_exactly, scoreboard }
import ./rules/samples { all_long, all_short }

with test_tabs

test "the best score outlasts a reload, and a worse game in another tab" {
  set_time_limit(120s)
  expect open_tab("/").texts(css(".best")).is_empty()
  first = open_finished(all_long)
  expect first.texts(css(".best")) == ["A new best: 685 points!"]
  first.store(:local, "games", none)  // So the next game is a stranger's too.
  second = open_finished(all_short)
  expect second.texts(css(".best")) == ["Your best is 685 points."]
  first.reload()
  expect first.texts(css(".best")) == ["Your best is 685 points."]
}

test "a report doesn't take the credit for a better game in another tab" {
  set_time_limit(120s)
  first = open_finished(all_short)
  expect first.texts(css(".best")) == ["A new best: 447 points!"]
  first.store(:local, "games", none)  // So the next game is a stranger's too.
  second = open_finished(all_long)
  expect second.texts(css(".best")) == ["A new best: 685 points!"]
  expect first.texts(css(".best")) == ["Your best is 685 points."]
}

test "an open report stays true, whatever else saves or erases the best score" {
  set_time_limit(120s)
  tab = open_finished(all_long)
  var dice = random.new(1)
  for _ in 0..60 {
    if dice.below(4) == 0 {
      tab.store(:local, "best-points", none)
      expect tab.count(css(".best")) == 0
    } else {
      other = 683 + dice.below(5)
      tab.store(:local, "best-points", "{other}")
      expect tab.texts(css(".best"))
        == [if other == 685 { "A new best: 685 points!" } else { "Your best is {other} points." }]
    }
  }
}

test "a game that's given up a round from the end sets no best score" {
  set_time_limit(120s)
  tab = open_awake()
  play_exactly(tab, [1000; 39])
  expect scoreboard(tab)[0] == "39 / 40"
  tab.click("Start over")
  expect tab.count(css(".best")) == 0 and tab.stored(:local, "best-points") is none
}

test "a new best has to beat the old one, unless that can't be read" {
  set_time_limit(120s)
  (saved_text, shown) = each(
    ("684", "A new best: 685 points!"),
    ("685", "Your best is 685 points."),
    ("lots", "A new best: 685 points!"),
  )
  tab = open_awake()
  tab.store(:local, "best-points", saved_text)
  play_exactly(tab, [1000; 40])
  wait(lid_opening)
  expect tab.texts(css(".best")) == [shown]
  expect tab.stored(:local, "best-points") == "685"
}

test "the last round and the report aren't lost when the score can't be saved" {
  set_time_limit(120s)
  tab = open_awake()
  tab.set_storage_full(true)
  play_exactly(tab, [1000; 40])
  wait(lid_opening)
  expect scoreboard(tab) == ["40 / 40", "685", "38"]
  expect tab.texts(css(".total .hits")) == ["38 hits in 40 bets"]
}
