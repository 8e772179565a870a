// The start screen's list of games. Its buttons are in looking_back.tests and forgetting.tests.
import test_tabs { css }
import ./player {
  finish_exactly, is_in_view, listed, open_muted, open_remembering, recollection_lines, screens,
  sleeping_remark, switch, wake,
}
import ./rules/samples { all_long, memorized, saved_without_transcript, zigzag }

with test_tabs

test "the start screen lists the remembered games, oldest first" {
  expect recollection_lines(open_muted()).is_empty() and not open_muted().is_visible("Forget me")
  expect recollection_lines(open_remembering([all_long]))
    == ["It remembers your last game.", "685 points caught 38 times"]
  expect recollection_lines(open_remembering([memorized, memorized])) == [
    "It remembers your last 2 games.",
    "7,750 points caught 0 times",
    "1,628 points caught 27 times",
  ]
  expect recollection_lines(open_remembering([all_long, zigzag, zigzag, zigzag])) == [
    "It remembers your last 3 games.",
    "781 points caught 36 times",
    "497 points caught 39 times",
    "497 points caught 39 times",
  ]
}

test "the games fit any screen, and the box is in view and doesn't move when it's woken" {
  set_time_limit(120s)
  tab = open_remembering([memorized, memorized, memorized])
  tab.store(:local, "best-points", "7750")
  for (width, height) in screens {
    tab.resize(width, height)
    tab.reload()
    expect (width, tab.overflows_horizontally(css("html, .room, .desk, .recollection, li")))
      == (width, false)
    before = tab.bounding_box(switch)
    expect (width, is_in_view(tab, switch, height)) == (width, true)
    wake(tab)
    expect (width, tab.bounding_box(switch)) == (width, before)
  }
}

test "a game from before notes were kept is listed, but only the one after it is a button" {
  set_time_limit(120s)
  tab = open_muted()
  tab.store(:local, "games", saved_without_transcript())
  wake(tab)
  finish_exactly(tab, all_long)
  tab.reload()
  expect recollection_lines(tab)[1..]
    == ["685 points caught 38 times", "400 points caught 40 times"]
  expect tab.count(listed(1)) == 0
  tab.click(css(".recollection li:first-child"))
  expect tab.is_visible(sleeping_remark)
  tab.click(listed(2))
  expect tab.texts(css("tbody i")) == List.filled(6, "Came in with 38 of 40.")
}
