// The page's clock, and how one game ends and the next begins.
import test_tabs { css, role, wait }
import ./player {
  is_lit, lid_opening, open_awake, open_finished, play, play_exactly, scoreboard, switch, wake,
}
import ./rules/samples { all_long }

with test_tabs

test "points climb until the switch is flipped off" {
  tab = open_awake()
  wait(1500ms)
  tab.press("space")
  wait(500ms)
  expect 48 <= (scoreboard(tab)[1].to_int() else 0) <= 50
  wait(700ms)
  expect scoreboard(tab) == ["1 / 40", "100", "0"]
  expect tab.texts(css(".outcome")) == ["Fooled it! +100"]
  tab.press("enter")
  expect tab.texts(css(".outcome")) == ["Caught! +30"]
  wait(1s)
  expect scoreboard(tab) == ["2 / 40", "130", "1"]
}

test "the page times a wait to the millisecond" {
  tab = open_awake()
  play_exactly(tab, [999, 1000, 1000, 999])
  for i, was in ["short", "long", "long", "short"] {
    expect tab.attribute(css(".played:nth-child({i + 2})"), "aria-label")?.ends_with(was) == true
  }
}

test "a press is timed by the clock, and not by the last frame, which may be long past" {
  set_time_limit(120s)
  tab = open_awake()
  play_exactly(tab, List.filled(each(0, 39), Size(500)))

  // The page stops drawing once nothing is moving.
  wait(1m)
  tab.press("space")
  wait(990ms)
  expect is_lit(tab)
  wait(20ms)
  expect not is_lit(tab)
}

test "hiding the tab doesn't keep the switch on" {
  tab = open_awake()
  wait(1500ms)
  tab.press("space")
  tab.hide()
  wait(10m)
  tab.show()
  wait(50ms)
  expect scoreboard(tab) == ["1 / 40", "100", "0"] and not is_lit(tab)
}

test "a player who wanders off can carry on, with a long wait" {
  tab = open_awake()
  wait(1h)
  expect tab.is_visible("Take your time. It’s a long one either way.")
  tab.press("space")
  wait(1100ms)
  expect scoreboard(tab) == ["1 / 40", "100", "0"]
}

test "the lid opens 0.7 seconds after the last switch-off, and the last remark goes" {
  set_time_limit(120s)
  tab = open_awake()
  play_exactly(tab, [1500; 39])
  tab.set_frame_rate(60)
  wait(1500ms)
  tab.press("space")
  expect tab.texts(css(".outcome")) == ["Caught! +10"]
  wait(100ms + 600ms)
  expect tab.count(css(".lid.thrown")) == 0
  expect tab.texts(css(".remark")) == ["That’s forty. I took notes."]
  wait(200ms)
  expect tab.count(css(".lid.thrown")) == 1 and tab.count(css(".remark")) == 0
}

test "the report waits for round forty, and a player who presses on doesn't lose it" {
  set_time_limit(120s)
  tab = open_awake()
  play(tab, ".".repeat(39))
  wait(lid_opening)
  expect not tab.is_visible("Play again")
  for _ in 0..8 {
    tab.press("space")
    wait(500ms)
  }

  expect tab.is_visible("Play again")
  expect tab.texts(css(".total .hits")) == ["39 hits in 40 bets"]
  expect tab.count(css(".seal")) == 0
}

test "playing again starts a new game, with a box that remembers the last" {
  set_time_limit(120s)
  tab = open_finished(all_long)
  tab.click("Play again")
  expect scoreboard(tab) == ["0 / 40", "0", "0"] and tab.is_focused(switch)
  wake(tab)
  play(tab, "-")
  expect tab.count(role(:img, "Round 1: guessed long, was long")) == 1
}
