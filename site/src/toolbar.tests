import test_tabs { css, open_tab, wait }
import ./player { is_lit, open_awake, play, scoreboard, sleeping_remark, wake }

with test_tabs

test "muting is remembered, and doesn't take Space away from the switch" {
  tab = open_awake()
  tab.click("Mute")
  expect tab.stored(:local, "muted") == "false"
  expect tab.attribute("Mute", "aria-pressed") == "false"
  tab.click("Mute")
  tab.press("space")
  expect scoreboard(tab)[0] == "1 / 40"
  tab.reload()
  expect tab.attribute("Mute", "aria-pressed") == "true"
}

test "Space on another button presses that, and not the switch" {
  tab = open_awake()
  tab.press_in("Mute", "space")
  expect tab.attribute("Mute", "aria-pressed") == "false" and tab.is_focused("Mute")
  expect scoreboard(tab)[0] == "0 / 40"
}

test "a player who thinks better of starting over doesn't lose the game to the next Space" {
  tab = open_awake()
  play(tab, "..")
  tab.drag("Start over", css("h1"))
  tab.press("space")
  expect scoreboard(tab)[0] == "3 / 40"
}

test "wherever the mouse goes down in mid-game, Space still flips the switch" {
  set_time_limit(120s)
  is_right_click = each(false, true)
  tab = open_awake()
  buttons = List.filled_by(tab.count(css("header button")), i => "button:nth-of-type({i + 1})")
  places = buttons.map(button => "header {button}") + ["h1", ".scoreboard", ".tape"]
  for i, place in places {
    if is_right_click { tab.right_click(css(place)) } else { tab.drag(css(place), css(".legend")) }
    play(tab, ".")
    expect (place, scoreboard(tab)[0]) == (place, "{i + 1} / 40")
  }
}

test "starting over while the switch is on leaves nothing of the game" {
  tab = open_awake()
  play(tab, "..")
  wait(2s)
  tab.press("space")
  expect is_lit(tab)
  tab.click("Start over")
  wait(5s)
  expect scoreboard(tab) == ["0 / 40", "0", "0"] and not is_lit(tab)
  expect tab.is_visible(sleeping_remark)
  expect tab.count(css(".best")) == 0
}

test "sound starts out on, and a catch and an escape both play with it" {
  set_time_limit(120s)
  tab = open_tab("/")
  expect tab.attribute("Mute", "aria-pressed") == "false"
  wake(tab)
  play(tab, ".-")
  expect scoreboard(tab) == ["2 / 40", "130", "1"]
}
