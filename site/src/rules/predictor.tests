import ./samples { presses, run }

const stranger = Memory()

test "with nothing to go on, every predictor says short" (predictor: Predictor) {
  expect predictor.habit(stranger, []) is none
  expect predictor.habit(stranger, presses("-")) is none
  expect predictor.predict(stranger, presses("-")) == :short
}

test "a longer memory sees what a shorter one can't" {
  earlier = presses("...-...-...")
  expect Predictor.favorite.habit(stranger, earlier) == run("", :short)
  expect Predictor.one_back.habit(stranger, earlier) == run(".", :short)
  expect Predictor.two_back.habit(stranger, earlier) == run("..", :short)
  expect Predictor.three_back.habit(stranger, earlier) == run("...", :long)
  expect Predictor.three_back.predict(stranger, earlier) == :long
}

test "a run that hasn't been repeated gives way to a shorter one" {
  expect Predictor.four_back.habit(stranger, presses("...-...-...")) == run("...", :long)
  expect Predictor.four_back.habit(stranger, presses("...-...-...-...")) == run("-...", :long)
}

test "nerves notices a player who changes whenever they're caught" {
  var earlier = presses("..---.")
  for i in [1, 4, 5] { earlier[i].was_caught = true }
  expect Predictor.nerves.habit(stranger, earlier) == Habit.reaction(true, true)
  expect Predictor.nerves.predict(stranger, earlier) == :long
}

test "a record counts what was right at the time, and not in hindsight" {
  expect Predictor.favorite.total_right(stranger, presses("-----")) == 3
  expect Predictor.favorite.total_right(stranger, presses(".-.-.-.-")) == 4
  expect Predictor.one_back.total_right(stranger, presses(".-.-.-.-")) == 6
}

test "the simplest of the best predictors leads" {
  expect leader(stranger, []) == :favorite
  expect leader(stranger, presses("--------")) == :favorite
  expect leader(stranger, presses(".-.-.-.-")) == :nerves
  expect leader(stranger, presses("..--".repeat(5))) == :two_back
  expect leader(stranger, presses("....-".repeat(8))) == :four_back
}

test "a predictor's habit always applies to the next press" (
  predictor: Predictor,
  waits: List<(Wait, Bool)>,
) {
  earlier = waits.map(((wait, was_caught)) => Press {
    wait_ms: if wait == :short { 999 } else { 1000 },
    was_caught,
  })

  found = predictor.habit(stranger, earlier) else return
  expect found.next_wait(earlier) == predictor.predict(stranger, earlier)
}
