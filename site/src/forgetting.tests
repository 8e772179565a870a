// "Forget me".
import test_tabs { BrowserTab, css }
import ./player {
  Way, close_report, copied_result, finish_exactly, greeting, open_awake, open_finished_exactly,
  open_muted, open_remembering, play_exactly, press, recollection_lines, saved_scores, scoreboard,
  screens, sleeping_remark, switch, wake,
}
import ./rules/samples { all_long, all_short, memorized }

with test_tabs

test "Forget me erases the games in every tab, doesn't wake the box, and leaves Space to do that" {
  (tab, other) = (open_remembering([all_long]), open_muted())
  press(tab, "Forget me", each(Way.mouse, Way.space, Way.enter))
  expect recollection_lines(tab).is_empty() and recollection_lines(other).is_empty()
  expect tab.is_visible(sleeping_remark) and tab.is_focused(switch)
  tab.press("space")
  expect tab.is_visible("Oh. It’s you.")
}

test "a player who thinks better of Forget me doesn't lose the games to the next Space" {
  tab = open_remembering([all_long])
  tab.drag("Forget me", css("h1"))
  tab.press("space")
  expect tab.is_visible("Oh. You again.") and not tab.is_visible("Forget me")
}

test "the box doesn't slide under a double click on Forget me" {
  set_time_limit(120s)
  for (width, height) in screens {
    tab = open_remembering([all_long])
    tab.resize(width, height)
    tab.double_click("Forget me")
    expect (width, recollection_lines(tab).size, tab.is_visible(sleeping_remark))
      == (width, 0, true)
    tab.close()
  }
}

test "after Forget me, a memorized list works again, and the best score and muting stay" {
  set_time_limit(120s)
  tab = open_finished_exactly(memorized)
  expect scoreboard(tab) == ["40 / 40", "7,750", "0"]
  tab.click("Play again")
  wake(tab)
  play_exactly(tab, [1500])
  expect tab.texts(css(".outcome")) == ["Caught! +30"]
  finish_exactly(tab, memorized[1..])
  expect scoreboard(tab) == ["40 / 40", "1,628", "27"]

  close_report(tab, "Play again")
  tab.click("Forget me")
  expect saved_scores(tab).is_empty() and tab.texts(css(".best")) == ["Your best is 7,750 points."]
  expect tab.attribute("Mute", "aria-pressed") == "true"
  expect greeting(tab) == "Oh. It’s you."
  finish_exactly(tab, memorized)
  expect scoreboard(tab) == ["40 / 40", "7,750", "0"]
}

fn mentions_the_past(tab: BrowserTab) -> Bool {
  tab.has_text(css(".notes"), "earlier games") or tab.has_text(css(".notes"), "Came in")
}

test "games that another tab forgets are used to the end of this one, and don't come back" {
  set_time_limit(120s)
  first = open_awake()
  second = open_finished_exactly(all_long)
  finish_exactly(first, all_long)
  expect scoreboard(first)[2] == "38" and saved_scores(first) == [(685, 38), (685, 38)]
  expect not mentions_the_past(first)

  first.click("Play again")
  wake(first)
  close_report(second, "Play again")
  second.click("Forget me")
  finish_exactly(first, all_long)
  expect scoreboard(first)[2] == "40" and saved_scores(first) == [(400, 40)]
  expect mentions_the_past(first)
  expect first.texts(css("tbody i")) == List.filled(6, "Came in with 76 of 80.")
  expect copied_result(first).contains("I scored 400. It remembered 2 of my games.\n")
}

test "Forget me works on a full device" {
  set_time_limit(120s)
  tab = open_remembering([all_long])
  tab.set_storage_full(true)
  wake(tab)
  finish_exactly(tab, all_long)
  close_report(tab, "Play again")
  tab.click("Forget me")
  expect greeting(tab) == "Oh. It’s you."
  tab.reload()
  expect greeting(tab) == "Oh. It’s you."
}

test "a tab whose save failed doesn't bring back what another tab has forgotten" {
  set_time_limit(120s)
  tab = open_remembering([all_long])
  tab.set_storage_full(true)
  wake(tab)
  finish_exactly(tab, all_long)
  tab.set_storage_full(false)
  open_muted().click("Forget me")
  tab.click("Play again")
  wake(tab)
  finish_exactly(tab, all_short)
  expect saved_scores(tab) == [(447, 40)]
}
