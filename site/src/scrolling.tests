// Where the page is scrolled to, on screens that are too short for it.
import test_tabs { BrowserTab, css, open_blank_tab, wait }
import ./player { finish_exactly, listed, play_exactly, remember, scoreboard, switch, wake }
import ./rules/samples { all_long, all_short, zigzag }

with test_tabs

fn open_phone(width: Int, height: Int) -> BrowserTab {
  tab = open_blank_tab()
  tab.add_touch_screen()
  tab.resize(width, height)
  tab.store(:local, "muted", "true")
  tab.visit("/")
  tab
}

// How many pixels of the page are above the screen.
fn scrolled(tab: BrowserTab) -> F64 { 0.0 - tab.bounding_box(css(".room")).y }

fn scroll_down(tab: BrowserTab, pixels: F64) { tab.scroll_by(css(".room"), 0.0, pixels) }

fn is_in_view(tab: BrowserTab, target: Str, screen_height: F64) -> Bool {
  box = tab.bounding_box(target)
  box.y >= 0.0 and box.y + box.height <= screen_height
}

test "after Play again on a phone, the scoreboard is in view for the whole of the next game" {
  set_time_limit(240s)
  tab = open_phone(375, 667)
  wake(tab)
  finish_exactly(tab, all_short)
  scroll_down(tab, 250.0)
  expect scrolled(tab) == 250.0
  tab.tap("Play again")
  expect scrolled(tab) == 0.0
  for target in [Text("Mute"), css(".scoreboard"), Text(switch)] {
    expect is_in_view(tab, target, 667.0)
  }

  wake(tab)
  for _ in 0..40 {
    play_exactly(tab, [500])
    expect is_in_view(tab, css(".scoreboard"), 667.0)
  }

  expect scoreboard(tab) == ["40 / 40", "400", "40"]
}

test "a game that's opened from far down the page starts at the top, and so does Back" {
  set_time_limit(120s)
  (width, height) = each((340, 640), (375, 553), (390, 664))
  tab = open_phone(width, height)
  remember(tab, [all_short, all_long, zigzag])
  tab.reload()
  scroll_down(tab, tab.bounding_box(listed(2)).y)
  expect scrolled(tab) > 100.0
  tab.tap(listed(2))
  expect scrolled(tab) == 0.0 and scoreboard(tab) == ["40 / 40", "930", "36"]
  wait(2s)
  scroll_down(tab, tab.bounding_box("Back").y - 300.0)
  expect scrolled(tab) > 100.0
  tab.tap("Back")
  expect scrolled(tab) == 0.0 and tab.is_visible("Forget me")
}
