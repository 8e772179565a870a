// The page as a whole, and the line under the tape.
import test_tabs { css, open_tab, wait }
import ./player {
  is_in_view, open_finished_exactly, open_muted, open_remembering, play, sample_game, switch, wake,
  waking,
}
import ./rules/samples { all_long, all_short, memorized }

with test_tabs

test "the line about the followed predictor says what it came in with when the box was woken" {
  tab = open_remembering([all_short])
  wake(tab)
  tab.store(:local, "games", none)
  play(tab, "-")
  expect tab.texts(css(".following"))
    == ["Following its best predictor, Favorite, which has 0 of 1 right. Came in with 40 of 40."]

  other = open_remembering([memorized])
  wake(other)
  play(other, "-")
  expect other.texts(css(".following"))
    == ["Following its best predictor, Nerves, which has 1 of 1 right. Came in with 14 of 40."]
}

test "the page fits a small phone from start to finish" {
  set_time_limit(120s)
  tab = open_muted()
  tab.resize(340, 640)
  expect not tab.overflows_horizontally(css("html, .desk"))
  before = tab.bounding_box(switch)
  tab.tap(switch)
  wait(waking)
  expect tab.bounding_box(switch) == before
  play(tab, sample_game)
  wait(1s)
  expect tab.is_visible("Play again")
  expect not tab.overflows_horizontally(css("html, .desk, .notes"))
}

// The room hides whatever spills out of it, so the page itself would never seem too wide.
test "nothing is cut off at any width, even when every round has the widest mark" {
  set_time_limit(120s)
  tab = open_finished_exactly(all_long)
  tab.set_reduced_motion(true)
  for width in 340..1300 by 20 {
    tab.resize(width, 640)
    expect (width, tab.overflows_horizontally(css(".room, .tape, .strip, .notes")))
      == (width, false)
  }
}

test "the whole box is in view on a phone that's on its side" {
  tab = open_muted()
  tab.resize(800, 360)
  expect is_in_view(tab, switch, 360)
}

test "nothing that a person does at random breaks the page" {
  set_time_limit(120s)
  open_tab("/").run_random_steps(80)
}
