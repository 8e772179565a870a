// Pressing the switch, by key, mouse, finger and screen reader.
import test_tabs { BrowserTab, css, open_tab, role, wait }
import ./player {
  hold, is_lit, open_awake, open_phone, press, put_down, scoreboard, switch, waking,
}

with test_tabs

test "the first press lights the bulb and wakes the box, but isn't a round" {
  set_time_limit(120s)
  tab = open_tab("/")
  expect not is_lit(tab)
  tab.click(switch)
  expect is_lit(tab)
  wait(1300ms)
  expect not is_lit(tab)
  expect scoreboard(tab) == ["0 / 40", "0", "0"]
}

test "hammering the switch while it's on plays no more rounds" {
  tab = open_awake()
  wait(1500ms)
  for _ in 0..5 {
    tab.click(switch)
    wait(100ms)
  }

  wait(1s)
  expect scoreboard(tab) == ["1 / 40", "100", "0"]
}

test "holding a key is one press" {
  key = each("space", "enter")
  tab = open_awake()
  tab.key_down(key)
  wait(1s)
  tab.key_repeat(key)
  wait(1s)
  tab.key_up(key)
  expect scoreboard(tab) == ["1 / 40", "30", "1"]
}

test "Space flips the switch while Shift is down" {
  tab = open_awake()
  tab.press("shift+space")
  expect scoreboard(tab)[0] == "1 / 40"
}

test "a key plays one round as it goes down, whatever other key is held" {
  (key, is_switch_focused) = each(("space", true), ("enter", true), ("space", false))
  tab = open_awake()
  if not is_switch_focused { tab.click(css("h1")) }
  tab.key_down(each("shift", "ctrl", "alt", "meta", "a"))
  tab.key_down(key)
  expect scoreboard(tab)[0] == "1 / 40"
  wait(500ms)
  tab.key_repeat(key)
  wait(500ms)
  tab.key_up(key)
  expect scoreboard(tab)[0] == "1 / 40"
}

test "Space still works after a click on the background" {
  tab = open_awake()
  tab.click(css("h1"))
  tab.press("space")
  expect scoreboard(tab)[0] == "1 / 40"
}

test "holding the mouse's button is one press, and the other button is none" {
  tab = open_awake()
  hold(tab, switch, :mouse, 2s)
  tab.right_click(switch)
  expect scoreboard(tab) == ["1 / 40", "30", "1"]
}

test "a slow tap is one press" {
  tab = open_awake()
  hold(tab, switch, :finger, 400ms)
  expect scoreboard(tab) == ["1 / 40", "30", "1"]
}

test "a second thumb on the box is a second press, and lifting them is none" {
  (lifted_first, lifted_last) = each((1, 2), (2, 1))
  tab = open_phone(390, 844)
  tab.tap(switch)
  wait(waking + 500ms)
  tab.finger_down(switch, 100, 150, finger: 1)
  wait(800ms)
  tab.finger_down(switch, 250, 150, finger: 2)
  wait(800ms)
  tab.finger_up(finger: lifted_first)
  wait(600ms)
  tab.finger_up(finger: lifted_last)
  wait(1s)
  expect scoreboard(tab) == ["2 / 40", "60", "2"]
  expect tab.count(css(".played")) == 2 and tab.count(css(".played .short:last-child")) == 2
}

test "a screen reader can press the switch, and is told how the round went" {
  tab = open_awake()
  wait(1500ms)
  press(tab, switch, :screen_reader)
  expect tab.has_text(role(:status), "Round 1: fooled it.")
}

test "a screen reader's press counts after the mouse has slid off the switch" {
  tab = open_awake()
  tab.drag(switch, css("h1"))
  wait(1500ms)
  press(tab, switch, :screen_reader)
  expect scoreboard(tab)[0] == "2 / 40"
}

type Gesture = key | screen_reader | slow_click | slide_off | slide_back | slow_tap | broken_touch

// Anything that's held outlasts the light, so that its release would count if it were a press.
fn perform(tab: BrowserTab, gesture: Gesture) {
  match gesture {
    :key => tab.press("space")
    :screen_reader => press(tab, switch, :screen_reader)
    :slow_click => hold(tab, switch, :mouse, 2s)
    :slow_tap => hold(tab, switch, :finger, 2s)
    :slide_off | :slide_back => {
      put_down(tab, switch, :mouse)
      tab.hover(css("h1"))
      wait(2s)
      if gesture == :slide_back { tab.hover(switch) }
      tab.pointer_up()
    }
    :broken_touch => {
      put_down(tab, switch, :finger)
      wait(2s)
      tab.cancel_touch()
    }
  }
}

test "each way of pressing plays one round, whichever came before it" {
  set_time_limit(120s)
  first = each(Gesture.all)
  tab = open_awake()
  tab.set_frame_rate(1)
  for i, gesture in Gesture.all.flat_map(second => [first, second]) {
    perform(tab, gesture)
    wait(2s)
    expect (gesture, scoreboard(tab)[0]) == (gesture, "{i + 1} / 40")
  }
}
