// Saving finished games, and drawing on them.
import json
import test_tabs { css, wait }
import ./player {
  finish_exactly, greeting, open_awake, open_finished_exactly, open_muted, open_remembering,
  play_exactly, saved_scores, scoreboard, wake,
}
import ./rules/samples { all_long, all_short, memory_of, zigzag }

with test_tabs

test "after a reload, the finger is waiting at the switch in the first round" {
  set_time_limit(120s)
  tab = open_muted()
  expect greeting(tab) == "Oh. It’s you."
  finish_exactly(tab, all_long)
  expect scoreboard(tab) == ["40 / 40", "685", "38"]
  tab.reload()
  expect greeting(tab) == "Oh. You again."
  tab.set_frame_rate(20)
  wait(1500ms)
  expect tab.attribute(css(".finger"), "transform") == "rotate(-8)"
  play_exactly(tab, [0])
  finish_exactly(tab, all_long[1..])
  expect scoreboard(tab) == ["40 / 40", "400", "40"]
  expect saved_scores(tab) == [(685, 38), (400, 40)]
}

test "the finger expects the waits of the last game, until it has seen two new ones" {
  set_time_limit(120s)
  tab = open_awake()
  play_exactly(tab, [2500; 40])
  tab.reload()
  wake(tab)
  for earned in [21, 21, 10] {
    play_exactly(tab, [1500])
    expect tab.texts(css(".outcome")) == ["Caught! +{earned}"]
  }

  finish_exactly(tab, all_long[3..])
  expect saved_scores(tab) == [(685, 38), (422, 40)]
}

test "a game counts from its fortieth press, and not before" {
  set_time_limit(120s)
  tab = open_awake()
  play_exactly(tab, [1500; 39])
  tab.click("Start over")
  wake(tab)
  play_exactly(tab, [1500; 39])
  expect scoreboard(tab)[0] == "39 / 40"
  tab.reload()
  expect saved_scores(tab).is_empty() and greeting(tab) == "Oh. It’s you."

  play_exactly(tab, [1500; 39])
  wait(1500ms)
  tab.press("space")
  tab.reload()
  expect saved_scores(tab) == [(685, 38)]
}

test "a game is remembered once, however often the switch is pressed after it" {
  set_time_limit(120s)
  tab = open_awake()
  play_exactly(tab, [1500; 39])
  wait(1500ms)
  for _ in 0..30 {
    tab.press("space")
    wait(50ms)
  }

  tab.click("Start over")
  expect saved_scores(tab) == [(685, 38)]
}

test "games in two tabs count in the order that they finish, and neither draws on the other" {
  set_time_limit(120s)
  first = open_awake()
  second = open_finished_exactly(all_short)
  finish_exactly(first, all_long)
  expect scoreboard(first) == ["40 / 40", "685", "38"]
  expect saved_scores(second) == [(447, 40), (685, 38)]
}

test "a start screen that was left open draws on a game that has since finished in another tab" {
  set_time_limit(120s)
  idle = open_muted()
  _ = open_finished_exactly(all_long)
  expect greeting(idle) == "Oh. You again."
}

test "if what's kept can't be read, the box meets a stranger" {
  good = json.encode(memory_of([all_long]))
  one_game = json.encode(memory_of([all_long]).games[0])
  damaged = each(
    "",
    "lots",
    "null",
    "[]",
    `{}`,
    good[..good.size - 1],
    good.replace(`"points":685`, `"points":-1`),
    good.replace(`"right":[38,`, `"right":[`),
    good.replace(`"right":[38,`, `"right":[41,`),
    good.replace(`"wait_ms":1500`, `"wait_ms":-1`),
    good.replace(`"wait_ms":1500`, `"wait_ms":1e300`),
    good.replace(`,{"wait_ms":1500,"was_caught":false}`, ""),
    good.replace(`"earlier_games":0`, `"earlier_games":4`),
    good.replace(`"records":[{"came_in":0,"right":38},`, `"records":[`),
    good.replace(`"long"]},"evidence"`, `"short"]},"evidence"`),
    good.replace(one_game, List.filled(4, one_game).join(",")),
  )
  tab = open_muted()
  tab.store(:local, "games", damaged)
  tab.reload()
  expect greeting(tab) == "Oh. It’s you."
  play_exactly(tab, [1500])
  expect scoreboard(tab)[2] == "0"
}

test "a finished game takes the place of what couldn't be read" {
  set_time_limit(120s)
  tab = open_muted()
  tab.store(:local, "games", "lots")
  wake(tab)
  finish_exactly(tab, all_long)
  expect saved_scores(tab) == [(685, 38)]
}

test "play goes on if a game can't be saved, and the earlier ones are still there" {
  set_time_limit(120s)
  tab = open_remembering([all_long])
  tab.set_storage_full(true)
  wake(tab)
  finish_exactly(tab, all_long)
  expect scoreboard(tab) == ["40 / 40", "400", "40"]
  tab.click("Play again")
  expect greeting(tab) == "Oh. You again." and saved_scores(tab) == [(685, 38)]
}

test "five games in a row draw on the last three at most" {
  set_time_limit(120s)
  tab = open_finished_exactly(all_long)
  for points in ["781", "497", "497", "400"] {
    tab.click("Play again")
    if points == "400" {
      expect saved_scores(tab) == [(781, 36), (497, 39), (497, 39)]
    }

    wake(tab)
    finish_exactly(tab, zigzag)
    expect scoreboard(tab)[1] == points
  }
}
