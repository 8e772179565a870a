import test_tabs { css, open_tab, role, wait }
import ./player {
  hold, is_in_view, is_lit, open_awake, open_finished_exactly, open_muted, play, press, sample_game,
  scoreboard, switch, waking,
}
import ./rules/samples { all_long }

with test_tabs

test "the first press lights the bulb and wakes the box, but isn't a round" {
  set_time_limit(120s)
  tab = open_tab("/")
  expect not is_lit(tab)
  tab.click(switch)
  expect is_lit(tab)
  wait(1300ms)
  expect not is_lit(tab)
  expect scoreboard(tab) == ["0 / 40", "0", "0"]
}

test "points climb until the switch is flipped off" {
  tab = open_awake()
  wait(1500ms)
  tab.press("space")
  wait(500ms)
  expect 48 <= (scoreboard(tab)[1].to_int() else 0) <= 50
  wait(700ms)
  expect scoreboard(tab) == ["1 / 40", "100", "0"]
  expect tab.texts(css(".outcome")) == ["Fooled it! +100"]
  tab.press("enter")
  expect tab.texts(css(".outcome")) == ["Caught! +30"]
  wait(1s)
  expect scoreboard(tab) == ["2 / 40", "130", "1"]
}

test "hammering the switch while it's on plays no more rounds" {
  tab = open_awake()
  wait(1500ms)
  for _ in 0..5 {
    tab.click(switch)
    wait(100ms)
  }

  wait(1s)
  expect scoreboard(tab) == ["1 / 40", "100", "0"]
}

test "holding a key is one press" {
  key = each("space", "enter")
  tab = open_awake()
  tab.key_down(key)
  wait(1s)
  tab.key_repeat(key)
  wait(1s)
  tab.key_up(key)
  expect scoreboard(tab) == ["1 / 40", "30", "1"]
}

test "Space flips the switch while Shift is down" {
  tab = open_awake()
  tab.press("shift+space")
  expect scoreboard(tab)[0] == "1 / 40"
}

test "holding the mouse's button is one press, and the other button is none" {
  tab = open_awake()
  hold(tab, switch, :mouse, 2s)
  tab.right_click(switch)
  expect scoreboard(tab) == ["1 / 40", "30", "1"]
}

test "a slow tap is one press" {
  tab = open_awake()
  hold(tab, switch, :finger, 400ms)
  expect scoreboard(tab) == ["1 / 40", "30", "1"]
}

test "Space still works after a click on the background" {
  tab = open_awake()
  tab.click(css("h1"))
  tab.press("space")
  expect scoreboard(tab)[0] == "1 / 40"
}

test "hiding the tab doesn't keep the switch on" {
  tab = open_awake()
  wait(1500ms)
  tab.press("space")
  tab.hide()
  wait(10m)
  tab.show()
  wait(50ms)
  expect scoreboard(tab) == ["1 / 40", "100", "0"] and not is_lit(tab)
}

test "the finger stays in at first, and later waits at the switch before it's pressed" {
  tab = open_awake()
  wait(800ms)
  expect tab.attribute(css(".finger"), "transform") == "rotate(82)"
  tab.press("space")
  wait(300ms)
  play(tab, "....")
  wait(800ms)
  expect tab.attribute(css(".finger"), "transform") == "rotate(-8)"
  expect tab.attribute(css(".lever"), "transform") == "rotate(-30)"
  tab.press("space")
  expect tab.attribute(css(".lever"), "transform") == "rotate(26)"
}

test "the meter follows the wait, and holds it while the switch is on" {
  tab = open_awake()
  wait(950ms)
  expect tab.texts(css(".zone.current")) == ["short"]
  wait(100ms)
  expect tab.texts(css(".zone.current")) == ["long"]
  wait(450ms)
  tab.press("space")
  wait(500ms)
  expect tab.attribute(css(".needle"), "transform") == "translate(225.0 0)"
  expect tab.count(css(".mood-startled")) == 1
}

test "a player who wanders off can carry on, with a long wait" {
  tab = open_awake()
  wait(1h)
  expect tab.is_visible("Take your time. It’s a long one either way.")
  tab.press("space")
  wait(1100ms)
  expect scoreboard(tab) == ["1 / 40", "100", "0"]
}

test "a screen reader can press the switch, and is told how the round went" {
  tab = open_awake()
  wait(1500ms)
  press(tab, switch, :screen_reader)
  expect tab.has_text(role(:status), "Round 1: fooled it.")
}

test "a screen reader's press counts after the mouse has slid off the switch" {
  tab = open_awake()
  tab.drag(switch, css("h1"))
  wait(1500ms)
  press(tab, switch, :screen_reader)
  expect scoreboard(tab)[0] == "2 / 40"
}

test "the page fits a small phone from start to finish" {
  set_time_limit(120s)
  tab = open_muted()
  tab.resize(340, 640)
  expect not tab.overflows_horizontally(css("html, .desk"))
  before = tab.bounding_box(switch)
  tab.tap(switch)
  wait(waking)
  expect tab.bounding_box(switch) == before
  play(tab, sample_game)
  wait(1s)
  expect tab.is_visible("Play again")
  expect not tab.overflows_horizontally(css("html, .desk, .notes"))
}

// The room hides whatever spills out of it, so the page itself would never seem too wide.
test "nothing is cut off at any width, even when every round has the widest mark" {
  set_time_limit(120s)
  tab = open_finished_exactly(all_long)
  tab.set_reduced_motion(true)
  for width in 340..1300 by 20 {
    tab.resize(width, 640)
    expect (width, tab.overflows_horizontally(css(".room, .tape, .strip, .notes")))
      == (width, false)
  }
}

test "nothing that a person does at random breaks the page" {
  set_time_limit(120s)
  open_tab("/").run_random_steps(80)
}

test "the whole box is in view on a phone that's on its side" {
  tab = open_muted()
  tab.resize(800, 360)
  expect is_in_view(tab, switch, 360)
}
