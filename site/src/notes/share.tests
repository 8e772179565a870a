// "Copy result". A browser that refuses is tried in test/copying.py.
import test_tabs
import ../player { copied_result, open_finished, open_finished_after }
import ../rules/samples { all_long }

with test_tabs

test "a result can be copied" {
  set_time_limit(120s)
  tab = open_finished(all_long)
  row = "👈".repeat(10)
  expect copied_result(tab)
    == "The Box That Knows You caught me in 38 of 40 rounds. I scored 685.\n💡💡{"👈".repeat(8)}\n{row}\n{row}\n{row}"
  expect tab.is_visible("Copied. See if a friend can do better.")
}

test "a copied result says how many games the box remembered" {
  set_time_limit(120s)
  tab = open_finished_after([all_long], all_long)
  expect copied_result(tab).lines().first()
    == "The Box That Knows You caught me in 40 of 40 rounds. I scored 400. It remembered 1 of my games."
}
