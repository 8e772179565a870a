// Helpers that play the page as a person would.
import json
import test_tabs { BrowserTab, css, open_blank_tab, wait }
import ./rules/memory { Memory }
import ./rules/samples

pub const switch = "Flip the switch on"
pub const sleeping_remark = "Please don’t touch the switch."

// The button of a game in the list, counting from 1.
pub fn listed(place: Int) -> Text { css(".recollection li:nth-child({place}) button") }

pub fn is_lit(tab: BrowserTab) -> Bool { tab.count(css(".bulb.lit")) == 1 }

// The rounds played, the points and the times caught.
pub fn scoreboard(tab: BrowserTab) -> List<Text> { tab.texts(css(".scoreboard dd")) }

// What the start screen says of the remembered games, line by line.
pub fn recollection_lines(tab: BrowserTab) -> List<Text> {
  tab.texts(css(".recollection p, .recollection li"))
}

// Each saved game's points and times caught.
pub fn saved_scores(tab: BrowserTab) -> List<(Int, Int)> {
  text = tab.stored(:local, "games") else return []
  samples.scores(json.decode<Memory>(text))
}

// Each line of the report, as its heading and its hits.
pub fn habit_lines(tab: BrowserTab) -> List<Text> {
  tab.texts(css(".finding h4, .finding .hits")).chunks(2).map(line => line.join(" "))
}

pub fn is_in_view(tab: BrowserTab, target: Str, screen_height: Int) -> Bool {
  box = tab.bounding_box(target)
  box.y >= 0.0 and box.y + box.height <= F64(screen_height)
}

pub type Way = mouse | finger | space | enter | screen_reader

pub fn press(tab: BrowserTab, target: Str, way: Way) {
  match way {
    :mouse => tab.click(target)
    :finger => tab.tap(target)
    :space | :enter => tab.press_in(target, way.name)
    :screen_reader => tab.fire_event(target, "click")
  }
}

// Puts the mouse's button or a finger down on the target, and leaves it there.
pub fn put_down(tab: BrowserTab, target: Str, way: Way) {
  match way {
    :mouse => {
      tab.hover(target)
      tab.pointer_down()
    }
    :finger => tab.finger_down(target, 20, 10)
    else => panic("only the mouse and a finger are put down")
  }
}

// Puts it down, and lets go after a while.
pub fn hold(tab: BrowserTab, target: Str, way: Way, time: Duration) {
  put_down(tab, target, way)
  wait(time)
  if way == :finger { tab.finger_up() } else { tab.pointer_up() }
}

// Phones upright and on their side, and windows on both sides of where the layout changes.
pub const screens: List<(Int, Int)> = [
  (340, 640), (390, 844), (568, 320), (800, 360), (932, 430), (864, 1100), (865, 900), (1280, 800),
  (1920, 1080),
]

// Sound needs a real browser, where a whole game is many times slower.
fn visit_muted(tab: BrowserTab) -> BrowserTab {
  tab.store(:local, "muted", "true")
  tab.visit("/")
  tab
}

pub fn open_muted() -> BrowserTab { visit_muted(open_blank_tab()) }

pub fn open_phone(width: Int, height: Int) -> BrowserTab {
  tab = open_blank_tab()
  tab.add_touch_screen()
  tab.resize(width, height)
  visit_muted(tab)
}

// The box remembers these games, as if they had been played in turn.
pub fn remember(tab: BrowserTab, games: [Str]) {
  tab.store(:local, "games", json.encode(samples.memory_of(games)))
}

pub fn open_remembering(games: [Str]) -> BrowserTab {
  tab = open_muted()
  remember(tab, games)
  tab
}

// The press that wakes the box keeps the switch on for this long.
pub const waking = 1200ms

// Returns just as the first wait begins.
pub fn wake(tab: BrowserTab) {
  tab.press("space")
  wait(waking)
}

// Wakes the box, and returns what it said.
pub fn greeting(tab: BrowserTab) -> Text {
  tab.press("space")
  said = tab.texts(css(".remark"))[0]
  wait(waking)
  said
}

pub fn open_awake() -> BrowserTab {
  tab = open_muted()
  wake(tab)
  tab
}

// Plays rounds written in Morse, where "." is a short wait and "-" is a long one. It returns within
// a fifth of a second of the switch going off.
pub fn play(tab: BrowserTab, morse: Str) {
  tab.set_frame_rate(10)
  for mark in morse.bytes {
    wait(if mark == '.' { 600ms } else { 1100ms })
    tab.press("space")
    while is_lit(tab) { wait(100ms) }
  }
}

// Plays these waits to the millisecond, and returns just as the switch goes off. It takes the page
// at its word that each point is a hundredth of a second.
pub fn play_exactly(tab: BrowserTab, waits_ms: [Size]) {
  tab.set_frame_rate(2)
  for wait_ms in waits_ms {
    wait(Duration.from_ms(wait_ms))
    tab.press("space")
    (_, earned) = tab.texts(css(".outcome"))[0].cut('+')
    wait(10ms * (earned?.to_int() else panic("an outcome ends with its points")))
  }
}

// Mostly short-short-long, with a few slips.
pub const sample_game = "..-..-.--..-..-.-..-..--..-..-.-..-..-.."

// Even at two frames a second, the lid is open this long after the last switch-off, and the
// report's buttons work this long after that.
pub const lid_opening = 2s
pub const report_arrival = 2200ms

pub fn open_finished(morse: Str) -> BrowserTab {
  tab = open_awake()
  play(tab, morse)
  wait(1s + report_arrival)
  tab
}

// Here "." is just 500 ms and "-" is 1,500 ms, so the score is exact too.
pub fn finish_exactly(tab: BrowserTab, morse: Str) {
  play_exactly(tab, samples.waits_ms(morse))
  wait(lid_opening + report_arrival)
}

pub fn open_finished_exactly(morse: Str) -> BrowserTab {
  tab = open_awake()
  finish_exactly(tab, morse)
  tab
}

pub fn open_finished_after(games: [Str], morse: Str) -> BrowserTab {
  tab = open_remembering(games)
  wake(tab)
  finish_exactly(tab, morse)
  tab
}

// Presses a game in the list, and waits until its report takes clicks.
pub fn open_listed(tab: BrowserTab, place: Int, way: Way = :mouse) {
  press(tab, listed(place), way)
  wait(report_arrival)
}

// Clicks "Play again" or "Back", and waits until the start screen takes clicks.
pub fn close_report(tab: BrowserTab, button: Str) {
  tab.click(button)
  wait(601ms)
}

pub fn copied_result(tab: BrowserTab) -> Text {
  tab.click("Copy result")
  tab.copied() else panic("nothing was copied")
}
