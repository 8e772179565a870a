import test_tabs { BrowserTab, css, role, wait }
import ./player {
  finish_exactly, is_lit, listed, open_phone, open_remembering, remember, switch, wake,
}
import ./rules/samples { all_long, all_short, zigzag }

with test_tabs

const asleep = "Please don’t touch the switch."

fn listed_points(tab: BrowserTab) -> List<Text> { tab.texts(css(".recollection li b")) }

// Clicks wherever the mouse is resting.
fn click_here(tab: BrowserTab) {
  tab.pointer_down()
  tab.pointer_up()
}

test "a tap on Forget me just after Play again forgets nothing, even if it's let go later" {
  set_time_limit(120s)
  (begins, lasts, is_forgotten) = each((450ms, 0ms, false), (450ms, 250ms, false), (1s, 0ms, true))
  tab = open_phone(340, 640)
  remember(tab, [all_short, all_long])
  wake(tab)
  finish_exactly(tab, zigzag)
  tab.tap("Play again")
  wait(begins)
  tab.finger_down("Forget me", 20, 10)
  wait(lasts)
  tab.finger_up()
  left: List<Text> = if is_forgotten { [] } else { ["447 points", "930 points", "1,330 points"] }
  expect listed_points(tab) == left
  tab.reload()
  expect listed_points(tab) == left
}

test "a double click on Back leaves the box asleep, until a later click or a key" {
  set_time_limit(120s)
  tab = open_remembering([all_long])
  tab.resize(1280, 720)
  tab.click(listed(1))
  wait(2s)
  tab.hover("Back")
  click_here(tab)
  if each(true, false) {
    wait(150ms)
    click_here(tab)
    expect tab.is_visible(asleep) and listed_points(tab) == ["685 points"]
    wait(1s)
    click_here(tab)
  } else {
    wait(100ms)
    tab.press("space")
  }

  expect is_lit(tab)
}
