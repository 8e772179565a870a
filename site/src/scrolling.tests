// Where the page is scrolled to, on screens that are too short for it.
import test_tabs { BrowserTab, css, role, wait }
import ./player {
  Way, finish_exactly, is_in_view, listed, open_phone, play_exactly, press, remember,
  report_arrival, scoreboard, switch, wake,
}
import ./rules/samples { all_long, all_short, zigzag }

with test_tabs

// How many pixels of the page are above the screen.
fn scrolled(tab: BrowserTab) -> F64 { 0.0 - tab.bounding_box(css(".room")).y }

fn scroll_down(tab: BrowserTab, pixels: F64) { tab.scroll_by(css(".room"), 0.0, pixels) }

test "after Play again on a phone, the scoreboard is in view for the whole of the next game" {
  set_time_limit(240s)
  tab = open_phone(375, 667)
  wake(tab)
  finish_exactly(tab, all_short)
  scroll_down(tab, 250.0)
  expect scrolled(tab) == 250.0
  tab.tap("Play again")
  expect scrolled(tab) == 0.0
  for target in [Text("Mute"), css(".scoreboard"), Text(switch)] {
    expect is_in_view(tab, target, 667)
  }

  wake(tab)
  for _ in 0..40 {
    play_exactly(tab, [500])
    expect is_in_view(tab, css(".scoreboard"), 667)
  }

  expect scoreboard(tab) == ["40 / 40", "400", "40"]
}

test "a game that's opened from far down the page starts at the top, and so does Back" {
  set_time_limit(120s)
  (width, height) = each((340, 640), (375, 553), (390, 664))
  tab = open_phone(width, height)
  remember(tab, [all_short, all_long, zigzag])
  tab.reload()
  scroll_down(tab, tab.bounding_box(listed(2)).y)
  expect scrolled(tab) > 100.0
  tab.tap(listed(2))
  expect scrolled(tab) == 0.0 and scoreboard(tab) == ["40 / 40", "930", "36"]
  wait(report_arrival)
  scroll_down(tab, tab.bounding_box("Back").y - 300.0)
  expect scrolled(tab) > 100.0
  tab.tap("Back")
  expect scrolled(tab) == 0.0 and tab.is_visible("Forget me")
}

const short_screens: List<(Int, Int)> = [(340, 500), (375, 553), (568, 260), (1280, 480)]
const ways: List<Way> = [:mouse, :finger, :enter]

test "each new screen starts at the top, however far down and in whatever way it was asked for" {
  set_time_limit(120s)
  (width, height) = each(short_screens)
  tab = open_phone(width, height)
  remember(tab, [all_long])
  for way in ways {
    for target in [listed(1), role(:button, "Back"), listed(1), role(:button, "Start over")] {
      // This leaves "Start over" in view, so that reaching it doesn't scroll back.
      scroll_down(tab, if target == role(:button, "Start over") { 3.0 } else { 150.0 })
      expect scrolled(tab) > 0.0
      press(tab, target, way)
      expect (target, way, scrolled(tab)) == (target, way, 0.0)
      wait(report_arrival)
      expect (target, way, scrolled(tab)) == (target, way, 0.0)
    }
  }
}

test "nothing that happens during play moves the page from where the player left it" {
  set_time_limit(120s)
  (width, height) = each((340, 350), (568, 200))
  tab = open_phone(width, height)
  remember(tab, [all_long])
  wake(tab)
  scroll_down(tab, 3.0 - scrolled(tab))
  expect scrolled(tab) == 3.0 and not is_in_view(tab, switch, height)
  for way in ways {
    for _ in 0..2 {
      // This takes the focus from the switch, and "Mute" may give it back.
      tab.click(css(".scoreboard"))
      press(tab, "Mute", way)
    }

    expect (way, scrolled(tab)) == (way, 3.0)
  }

  tab.click(css(".scoreboard"))
  for wait_ms in [500, 6000, 1500, 1500] {
    play_exactly(tab, [Size(wait_ms)])
    expect scrolled(tab) == 3.0
  }

  expect scoreboard(tab)[0] == "4 / 40"
}
