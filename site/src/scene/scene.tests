// What the finger, the lever and the meter show during play.
import test_tabs { BrowserTab, css, role, wait }
import ../player { open_awake, play, play_exactly }

with test_tabs

test "the meter follows the wait, and holds it while the switch is on" {
  tab = open_awake()
  wait(950ms)
  expect tab.texts(css(".zone.current")) == ["short"]
  wait(100ms)
  expect tab.texts(css(".zone.current")) == ["long"]
  wait(450ms)
  tab.press("space")
  wait(500ms)
  expect tab.attribute(css(".needle"), "transform") == "translate(225.0 0)"
  expect tab.count(css(".mood-startled")) == 1
}

test "the finger stays in at first, and later waits at the switch before it's pressed" {
  tab = open_awake()
  wait(800ms)
  expect tab.attribute(css(".finger"), "transform") == "rotate(82)"
  tab.press("space")
  wait(300ms)
  play(tab, "....")
  wait(800ms)
  expect tab.attribute(css(".finger"), "transform") == "rotate(-8)"
  expect tab.attribute(css(".lever"), "transform") == "rotate(-30)"
  tab.press("space")
  expect tab.attribute(css(".lever"), "transform") == "rotate(26)"
}

test "the finger is there waiting for a player who always takes ten seconds" {
  tab = open_awake()
  play_exactly(tab, [10_000; 7])
  tab.set_frame_rate(50)
  wait(9600ms)
  expect tab.attribute(css(".finger"), "transform") == "rotate(41.5)"
  wait(350ms)
  expect tab.attribute(css(".finger"), "transform") == "rotate(-8)"
}

test "the finger is there waiting for a player who always takes a sixth of a second" {
  tab = open_awake()
  play_exactly(tab, [170; 7])
  wait(170ms)
  expect tab.attribute(css(".finger"), "transform") == "rotate(-8)"
  tab.press("space")
  expect tab.texts(css(".outcome")) == ["Caught! +10"]
}

// What moves or changes while the player waits, apart from the lid, which rests on the finger.
fn appearance(tab: BrowserTab) -> List<Text?> {
  [
    tab.attribute(css(".finger"), "transform"),
    tab.attribute(css(".lever"), "transform"),
    tab.attribute(css(".needle"), "transform"),
    tab.attribute(css(".eyes"), "class"),
    tab.attribute(css(".cell .seal"), "class"),
    tab.texts(css(".stage")).first(),
  ]
}

// Watches the first 600 ms of the wait after these. A short one is 990 ms, to put off the pounce.
fn film(morse: Str, guessed: Str) -> List<List<Text?>> {
  tab = open_awake()
  play_exactly(tab, morse.bytes.map(mark => Size(if mark == '.' { 990 } else { 1500 })))
  tab.set_frame_rate(100)
  var frames = List<List<Text?>>()
  for _ in 0..12 {
    wait(50ms)
    frames.push(appearance(tab))
  }

  expect tab.has_text(css(".following"), "which has 6 of 10 right")
  tab.press("space")
  expect tab.count(role(:img, "Round 11: guessed {guessed}, was short")) == 1
  tab.close()
  frames
}

test "until it pounces, the box looks the same whether it has guessed short or long" {
  (short, long) = (film("---.....--", "short"), film("--.-.-----", "long"))
  for i, frame in short { expect frame == long[i] and not frame.has(none) }

  // It's creeping out, so the two don't match just by keeping still.
  expect short[10][0] != short[11][0]
}
