import test_tabs { css, open_tab }
import ./player { open_finished }

with test_tabs

// Two escapes earn 225. Then come three catches at 30, one each at 23 and 17, and 33 at 10.
const all_long = "-".repeat(40)

test "the best score outlasts a reload, and a worse game in another tab" {
  set_time_limit(120s)
  expect open_tab("/").texts(css(".best")).is_empty()
  first = open_finished(all_long)
  expect first.texts(css(".best")) == ["A new best: 685 points!"]
  second = open_finished(".".repeat(40))
  expect second.texts(css(".best")) == ["Your best is 685 points."]
  first.reload()
  expect first.texts(css(".best")) == ["Your best is 685 points."]
}

test "a result can be copied" {
  set_time_limit(120s)
  tab = open_finished(all_long)
  tab.click("Copy result")
  row = "👈".repeat(10)
  expect tab.copied()
    == "The Box That Knows You caught me in 38 of 40 rounds. I scored 685.\n💡💡{"👈".repeat(8)}\n{row}\n{row}\n{row}"
  expect tab.is_visible("Copied. See if a friend can do better.")
}
