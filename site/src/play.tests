// The page's clock, and how a game ends.
import test_tabs { css, wait }
import ./player { open_awake, play_exactly }

with test_tabs

test "the lid opens 0.7 seconds after the last switch-off, and the last remark goes" {
  set_time_limit(120s)
  tab = open_awake()
  play_exactly(tab, [1500; 39])
  tab.set_frame_rate(60)
  wait(1500ms)
  tab.press("space")
  expect tab.texts(css(".outcome")) == ["Caught! +10"]
  wait(100ms + 600ms)
  expect tab.count(css(".lid.thrown")) == 0
  expect tab.texts(css(".remark")) == ["That’s forty. I took notes."]
  wait(200ms)
  expect tab.count(css(".lid.thrown")) == 1 and tab.count(css(".remark")) == 0
}
