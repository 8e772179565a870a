import test_tabs { BrowserTab, css, role, wait }
import ./player {
  hold, is_lit, open_awake, open_phone, play_exactly, press, put_down, scoreboard, switch, waking,
}

with test_tabs

// What moves or changes while the player waits, apart from the lid, which rests on the finger.
fn appearance(tab: BrowserTab) -> List<Text?> {
  [
    tab.attribute(css(".finger"), "transform"),
    tab.attribute(css(".lever"), "transform"),
    tab.attribute(css(".needle"), "transform"),
    tab.attribute(css(".eyes"), "class"),
    tab.attribute(css(".cell .seal"), "class"),
    tab.texts(css(".stage")).first(),
  ]
}

// Watches the first 600 ms of the wait after these. A short one is 990 ms, to put off the pounce.
fn film(morse: Str, guessed: Str) -> List<List<Text?>> {
  tab = open_awake()
  play_exactly(tab, morse.bytes.map(mark => Size(if mark == '.' { 990 } else { 1500 })))
  tab.set_frame_rate(100)
  var frames = List<List<Text?>>()
  for _ in 0..12 {
    wait(50ms)
    frames.push(appearance(tab))
  }

  expect tab.has_text(css(".following"), "which has 6 of 10 right")
  tab.press("space")
  expect tab.count(role(:img, "Round 11: guessed {guessed}, was short")) == 1
  tab.close()
  frames
}

test "until it pounces, the box looks the same whether it has guessed short or long" {
  (short, long) = (film("---.....--", "short"), film("--.-.-----", "long"))
  for i, frame in short { expect frame == long[i] and not frame.has(none) }

  // It's creeping out, so the two don't match just by keeping still.
  expect short[10][0] != short[11][0]
}

test "the finger is there waiting for a player who always takes ten seconds" {
  tab = open_awake()
  play_exactly(tab, [10_000; 7])
  tab.set_frame_rate(50)
  wait(9600ms)
  expect tab.attribute(css(".finger"), "transform") == "rotate(41.5)"
  wait(350ms)
  expect tab.attribute(css(".finger"), "transform") == "rotate(-8)"
}

test "the finger is there waiting for a player who always takes a sixth of a second" {
  tab = open_awake()
  play_exactly(tab, [170; 7])
  wait(170ms)
  expect tab.attribute(css(".finger"), "transform") == "rotate(-8)"
  tab.press("space")
  expect tab.texts(css(".outcome")) == ["Caught! +10"]
}

test "the page times a wait to the millisecond" {
  tab = open_awake()
  play_exactly(tab, [999, 1000, 1000, 999])
  for i, was in ["short", "long", "long", "short"] {
    expect tab.attribute(css(".played:nth-child({i + 2})"), "aria-label")?.ends_with(was) == true
  }
}

test "a press is timed by the clock, and not by the last frame, which may be long past" {
  set_time_limit(120s)
  tab = open_awake()
  play_exactly(tab, List.filled(each(0, 39), Size(500)))

  // The page stops drawing once nothing is moving.
  wait(1m)
  tab.press("space")
  wait(990ms)
  expect is_lit(tab)
  wait(20ms)
  expect not is_lit(tab)
}

test "a key plays one round as it goes down, whatever other key is held" {
  (key, is_switch_focused) = each(("space", true), ("enter", true), ("space", false))
  tab = open_awake()
  if not is_switch_focused { tab.click(css("h1")) }
  tab.key_down(each("shift", "ctrl", "alt", "meta", "a"))
  tab.key_down(key)
  expect scoreboard(tab)[0] == "1 / 40"
  wait(500ms)
  tab.key_repeat(key)
  wait(500ms)
  tab.key_up(key)
  expect scoreboard(tab)[0] == "1 / 40"
}

type Gesture = key | screen_reader | slow_click | slide_off | slide_back | slow_tap | broken_touch

// Anything that's held outlasts the light, so that its release would count if it were a press.
fn perform(tab: BrowserTab, gesture: Gesture) {
  match gesture {
    :key => tab.press("space")
    :screen_reader => press(tab, switch, :screen_reader)
    :slow_click => hold(tab, switch, :mouse, 2s)
    :slow_tap => hold(tab, switch, :finger, 2s)
    :slide_off | :slide_back => {
      put_down(tab, switch, :mouse)
      tab.hover(css("h1"))
      wait(2s)
      if gesture == :slide_back { tab.hover(switch) }
      tab.pointer_up()
    }
    :broken_touch => {
      put_down(tab, switch, :finger)
      wait(2s)
      tab.cancel_touch()
    }
  }
}

test "each way of pressing plays one round, whichever came before it" {
  set_time_limit(120s)
  first = each(Gesture.all)
  tab = open_awake()
  tab.set_frame_rate(1)
  for i, gesture in Gesture.all.flat_map(second => [first, second]) {
    perform(tab, gesture)
    wait(2s)
    expect (gesture, scoreboard(tab)[0]) == (gesture, "{i + 1} / 40")
  }
}

test "a second thumb on the box is a second press, and lifting them is none" {
  (lifted_first, lifted_last) = each((1, 2), (2, 1))
  tab = open_phone(390, 844)
  tab.tap(switch)
  wait(waking + 500ms)
  tab.finger_down(switch, 100, 150, finger: 1)
  wait(800ms)
  tab.finger_down(switch, 250, 150, finger: 2)
  wait(800ms)
  tab.finger_up(finger: lifted_first)
  wait(600ms)
  tab.finger_up(finger: lifted_last)
  wait(1s)
  expect scoreboard(tab) == ["2 / 40", "60", "2"]
  expect tab.count(css(".played")) == 2 and tab.count(css(".played .short:last-child")) == 2
}
