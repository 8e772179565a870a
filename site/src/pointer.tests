// Stray clicks after "Play again" and "Back". Those on a report that is still appearing are in
// test/report.py, and presses of the switch are in stage.tests.
import test_tabs { BrowserTab, css, wait }
import ./player {
  Way, finish_exactly, hold, is_lit, listed, open_listed, open_phone, open_remembering, press,
  remember, scoreboard, sleeping_remark, switch, wake,
}
import ./rules/samples { all_long, all_short, zigzag }

with test_tabs

fn listed_points(tab: BrowserTab) -> List<Text> { tab.texts(css(".recollection li b")) }

// Clicks wherever the mouse is resting.
fn click_here(tab: BrowserTab) {
  tab.pointer_down()
  tab.pointer_up()
}

test "a tap on Forget me just after Play again forgets nothing, even if it's let go later" {
  set_time_limit(120s)
  (begins, lasts, is_forgotten) = each((450ms, 0ms, false), (450ms, 250ms, false), (1s, 0ms, true))
  tab = open_phone(340, 640)
  remember(tab, [all_short, all_long])
  wake(tab)
  finish_exactly(tab, zigzag)
  tab.tap("Play again")
  wait(begins)
  hold(tab, "Forget me", :finger, lasts)
  left: List<Text> = if is_forgotten { [] } else { ["447 points", "930 points", "1,330 points"] }
  expect listed_points(tab) == left
  tab.reload()
  expect listed_points(tab) == left
}

test "a double click on Back leaves the box asleep, until a later click or a key" {
  set_time_limit(120s)
  tab = open_remembering([all_long])
  tab.resize(1280, 720)
  open_listed(tab, 1)
  tab.hover("Back")
  click_here(tab)
  if each(true, false) {
    wait(150ms)
    click_here(tab)
    expect tab.is_visible(sleeping_remark) and listed_points(tab) == ["685 points"]
    wait(1s)
    click_here(tab)
  } else {
    wait(100ms)
    tab.press("space")
  }

  expect is_lit(tab)
}

const start_screen_buttons = [Text(switch), listed(1), Text("Forget me")]

test "the start screen ignores a click or tap that begins within 0.6 seconds of Back, and no other" {
  set_time_limit(120s)
  (target, way) = (each(start_screen_buttons), each(Way.mouse, Way.finger))
  tab = open_remembering([all_long])
  tab.set_frame_rate(10)
  expect tab.count(css(".game button")) == start_screen_buttons.size
  untouched = tab.screen()
  for (begins, lasts) in [(0ms, 0ms), (300ms, 2s), (599ms, 0ms), (599ms, 100ms), (601ms, 0ms)] {
    open_listed(tab, 1, way: :enter)
    hold(tab, "Back", way, 200ms)
    wait(begins)
    hold(tab, target, way, lasts)
    expect (begins, lasts, tab.screen() == untouched) == (begins, lasts, begins < 600ms)
  }
}

test "a key or a screen reader works at once after a click on Back" {
  set_time_limit(120s)
  (target, way) = (each(start_screen_buttons), each(Way.space, Way.enter, Way.screen_reader))
  tab = open_remembering([all_long])
  untouched = tab.screen()
  open_listed(tab, 1, way: :enter)
  tab.click("Back")
  expect tab.screen() == untouched
  press(tab, target, way)
  expect tab.screen() != untouched
}

test "a click works at once after a key on Back, or a click on Start over" {
  set_time_limit(120s)
  target = each(start_screen_buttons)
  tab = open_remembering([all_long])
  untouched = tab.screen()
  open_listed(tab, 1, way: :enter)
  if each(true, false) { tab.press_in("Back", "enter") } else { tab.click("Start over") }
  expect tab.screen() == untouched
  tab.click(target)
  expect tab.screen() != untouched
}

test "Mute works at once after a click on Back, and so does the first press of a game" {
  set_time_limit(120s)
  tab = open_remembering([all_long])
  open_listed(tab, 1, way: :enter)
  tab.click("Back")
  wake(tab)
  tab.click(switch)
  expect scoreboard(tab)[0] == "1 / 40"
  tab.click("Start over")
  open_listed(tab, 1, way: :enter)
  tab.click("Back")
  tab.click("Mute")
  expect tab.stored(:local, "muted") == "false"
}
