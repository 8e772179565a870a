// Helpers that play the page as a person would.
import json
import test_tabs { BrowserTab, css, open_blank_tab, wait }
import ./rules/samples

pub const switch = "Flip the switch on"

// The button of a game in the list, counting from 1.
pub fn listed(place: Int) -> Text { css(".recollection li:nth-child({place}) button") }

pub fn is_lit(tab: BrowserTab) -> Bool { tab.count(css(".bulb.lit")) == 1 }

// The rounds played, the points and the times caught.
pub fn scoreboard(tab: BrowserTab) -> List<Text> { tab.texts(css(".scoreboard dd")) }

// Sound needs a real browser, where a whole game is many times slower.
pub fn open_muted() -> BrowserTab {
  tab = open_blank_tab()
  tab.store(:local, "muted", "true")
  tab.visit("/")
  tab
}

pub fn open_phone(width: Int, height: Int) -> BrowserTab {
  tab = open_blank_tab()
  tab.add_touch_screen()
  tab.resize(width, height)
  tab.store(:local, "muted", "true")
  tab.visit("/")
  tab
}

// The box remembers these games, as if they had been played in turn.
pub fn remember(tab: BrowserTab, games: [Str]) {
  tab.store(:local, "games", json.encode(samples.memory_of(games)))
}

pub fn open_remembering(games: [Str]) -> BrowserTab {
  tab = open_muted()
  remember(tab, games)
  tab
}

// Returns just as the first wait begins.
pub fn wake(tab: BrowserTab) {
  tab.press("space")
  wait(1200ms)
}

pub fn open_awake() -> BrowserTab {
  tab = open_muted()
  wake(tab)
  tab
}

// Plays rounds written in Morse, where "." is a short wait and "-" is a long one. It returns within
// a fifth of a second of the switch going off.
pub fn play(tab: BrowserTab, morse: Str) {
  tab.set_frame_rate(10)
  for mark in morse.bytes {
    wait(if mark == '.' { 600ms } else { 1100ms })
    tab.press("space")
    while is_lit(tab) { wait(100ms) }
  }
}

// Plays these waits to the millisecond, and returns just as the switch goes off. It takes the page
// at its word that each point is a hundredth of a second.
pub fn play_exactly(tab: BrowserTab, waits_ms: [Size]) {
  tab.set_frame_rate(2)
  for wait_ms in waits_ms {
    wait(Duration.from_ms(wait_ms))
    tab.press("space")
    (_, earned) = tab.texts(css(".outcome"))[0].cut('+')
    wait(10ms * (earned?.to_int() else panic("an outcome ends with its points")))
  }
}

// Mostly short-short-long, with a few slips.
pub const sample_game = "..-..-.--..-..-.-..-..--..-..-.-..-..-.."

// Once the lid is open, the report's buttons work after this, even at two frames a second.
pub const report_arrival = 2200ms

pub fn open_finished(morse: Str) -> BrowserTab {
  tab = open_awake()
  play(tab, morse)
  wait(1s + report_arrival)
  tab
}

// Here "." is just 500 ms and "-" is 1,500 ms, so the score is exact too.
pub fn finish_exactly(tab: BrowserTab, morse: Str) {
  play_exactly(tab, samples.waits_ms(morse))
  wait(2s + report_arrival)
}

pub fn open_finished_exactly(morse: Str) -> BrowserTab {
  tab = open_awake()
  finish_exactly(tab, morse)
  tab
}

pub fn open_finished_after(games: [Str], morse: Str) -> BrowserTab {
  tab = open_remembering(games)
  wake(tab)
  finish_exactly(tab, morse)
  tab
}

// Clicks a game in the list, and waits until its report takes clicks.
pub fn open_listed(tab: BrowserTab, place: Int) {
  tab.click(listed(place))
  wait(report_arrival)
}

// Clicks "Play again" or "Back", and waits until the start screen takes clicks.
pub fn close_report(tab: BrowserTab, button: Str) {
  tab.click(button)
  wait(601ms)
}
