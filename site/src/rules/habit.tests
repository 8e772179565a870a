import ./samples { presses, run }

test "a run only speaks straight after its cue" {
  habit = run("..-", :long)
  expect habit.next_wait(presses("-..-")) == :long
  expect habit.next_wait(presses("-..")) is none
  expect habit.next_wait(presses(".-")) is none
  expect run("", :short).next_wait([]) == :short
}

test "a reaction depends on how the last round went" {
  caught = [Press { wait_ms: 200, was_caught: true }]
  expect Habit.reaction(true, true).next_wait(caught) == :long
  expect Habit.reaction(true, false).next_wait(caught) == :short
  expect Habit.reaction(false, true).next_wait(caught) is none
  expect Habit.reaction(false, true).next_wait([]) is none
}

test "evidence counts cues that overlap, but not one that nothing has followed yet" {
  expect run("..", :long).evidence(presses("...-..-..")) == Evidence { chances: 3, kept: 2 }
  expect run("", :long).evidence(presses(".--")) == Evidence { chances: 3, kept: 2 }
}

test "a habit has to be repeated, and kept more often than not" {
  expect not Evidence { chances: 1, kept: 1 }.is_convincing()
  expect not Evidence { chances: 4, kept: 2 }.is_convincing()
  expect not Evidence { chances: 5, kept: 2 }.is_convincing()
  expect Evidence { chances: 3, kept: 2 }.is_convincing()
}
