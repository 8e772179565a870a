// Opening a remembered game, and coming back from it.
import test_tabs { BrowserTab, css, role, wait }
import ./player {
  close_report, copied_result, finish_exactly, habit_lines, hold, is_in_view, is_lit, listed,
  open_finished_exactly, open_listed, open_muted, open_remembering, recollection_lines, scoreboard,
  screens, sleeping_remark, switch, wake, waking,
}
import ./rules/samples { all_long, all_short, drawn_morse, memorized, zigzag }

with test_tabs

test "a game's notes open after a reload, the switch does nothing, and Back leaves all as it was" {
  set_time_limit(240s)
  tab = open_finished_exactly(all_long)
  tab.reload()
  saved = tab.stored(:local, "games")
  tab.click(listed(1))
  expect tab.count(css(".lid.thrown")) == 1 and scoreboard(tab) == ["40 / 40", "685", "38"]
  expect tab.count(css(".cell.played")) == 40 and tab.count(css(".cell.hit")) == 38
  expect tab.count(css(".strip:first-child .hit:nth-child(-n + 3)")) == 0
  expect habit_lines(tab)
    == ["Given the choice, you go long. 38 hits in 38 bets", "Blind guesses 0 hits in 2 bets"]
  expect tab.texts(css(".betrayals")) == ["betrayed you 38×"]
  expect tab.is_visible("Back") and not tab.is_visible("Play again")
  expect tab.has_text(role(:status), "The lid is open.") and tab.is_disabled(switch)

  opened = tab.screen()
  for _ in 0..5 {
    tab.press("space")
    expect tab.screen() == opened and not is_lit(tab)
    hold(tab, switch, :finger, 0ms)
    expect tab.screen() == opened and not is_lit(tab)
    wait(500ms)
  }

  tab.click("Back")
  expect recollection_lines(tab) == ["It remembers your last game.", "685 points caught 38 times"]
  expect scoreboard(tab) == ["0 / 40", "0", "0"]
  expect tab.stored(:local, "games") == saved and tab.stored(:local, "best-points") == "685"
  tab.press("space")
  expect tab.is_visible("Oh. You again.")
  wait(waking)
  finish_exactly(tab, all_long)
  expect scoreboard(tab) == ["40 / 40", "400", "40"] and tab.is_visible("Play again")
}

test "each game opens its own notes, and copies its own result" {
  set_time_limit(120s)
  tab = open_finished_exactly(all_short)
  tab.click("Play again")
  wake(tab)
  finish_exactly(tab, all_long)
  close_report(tab, "Play again")
  open_listed(tab, 2)
  expect scoreboard(tab) == ["40 / 40", "930", "36"]
  expect habit_lines(tab) == [
    "After long, you go long. 36 hits in 36 bets",
    "Given the choice, you go short. 0 hits in 4 bets",
  ]
  expect copied_result(tab).contains("I scored 930. It remembered 1 of my games.\n")

  close_report(tab, "Back")
  open_listed(tab, 1)
  expect scoreboard(tab) == ["40 / 40", "447", "40"]
  expect habit_lines(tab)
    == ["Given the choice, you go short. 38 hits in 38 bets", "Blind guesses 2 hits in 2 bets"]
  expect copied_result(tab)
    .starts_with("The Box That Knows You caught me in 40 of 40 rounds. I scored 447.\n")
  expect tab.texts(css(".best")) == ["Your best is 930 points."]
}

test "the keyboard alone opens a game and comes back, and a screen reader is told what opens" {
  set_time_limit(120s)
  tab = open_finished_exactly(all_long)
  tab.reload()
  tab.press("tab")
  expect tab.is_focused(role(:button, "685 points caught 38 times. Open this game’s notes"))
  tab.press(each("space", "enter"))
  expect tab.is_visible("Back") and not is_lit(tab)
  tab.press("tab")
  expect tab.is_focused("Back")
  tab.press("enter")
  expect tab.is_visible(sleeping_remark)
  tab.press("space")
  expect tab.is_visible("Oh. You again.")
}

test "holding Enter opens a game once, and holding it on Back doesn't wake the box" {
  tab = open_remembering([all_long])
  for (target, shown) in [(listed(1), "Back"), (role(:button, "Back"), Text(sleeping_remark))] {
    tab.focus(target)
    tab.key_down("enter")
    tab.key_repeat("enter")
    tab.key_up("enter")
    expect tab.is_visible(shown) and not is_lit(tab)
  }
}

test "a player who thinks better of opening a game can still wake the box with Space" {
  tab = open_remembering([all_long])
  tab.drag(listed(1), css("h1"))
  tab.press("space")
  expect tab.is_visible("Oh. You again.")
}

test "a game opens with a tap on a small phone, and Forget me leaves none to open" {
  set_time_limit(120s)
  tab = open_remembering([all_long, zigzag])
  tab.resize(340, 640)
  wake(tab)
  finish_exactly(tab, zigzag)
  close_report(tab, "Play again")
  expect tab.texts(css(".recollection li button b")) == ["685 points", "781 points", "497 points"]
  expect not tab.overflows_horizontally(css("html, .room, .desk, .recollection, li"))
  tab.tap(listed(3))
  expect scoreboard(tab) == ["40 / 40", "497", "39"]
  expect tab.texts(css(".betrayals")) == ["betrayed you 19×", "betrayed you 19×", "betrayed you 1×"]
  expect not tab.overflows_horizontally(css("html, .room, .tape, .notes"))
  tab.click("Start over")
  tab.click("Forget me")
  expect recollection_lines(tab).is_empty() and tab.stored(:local, "games") is none
}

test "on any screen, a double click opens a game with the box in view, and nothing is cut off" {
  set_time_limit(120s)
  tab = open_remembering([memorized, memorized, memorized])
  tab.set_reduced_motion(true)
  for (width, height) in screens {
    tab.resize(width, height)
    for place in 1..=3 {
      tab.double_click(listed(place))
      expect (width, tab.is_visible("Back"), is_in_view(tab, switch, height)) == (width, true, true)
      expect (width, tab.overflows_horizontally(css("html, .room, .notes"))) == (width, false)
      wait(100ms)  // With reduced motion, the report only has to be drawn.
      close_report(tab, "Back")
    }
  }
}

test "a game that set the best score doesn't call it new when it's opened again" {
  set_time_limit(120s)
  tab = open_finished_exactly(memorized)
  expect tab.texts(css(".best")) == ["A new best: 7,750 points!"]
  close_report(tab, "Play again")
  tab.click(listed(1))
  expect scoreboard(tab) == ["40 / 40", "7,750", "0"]
  expect tab.texts(css(".habit-card")) == ["I’ve got nothing on you."]
  expect tab.texts(css(".best")) == ["Your best is 7,750 points."]
  tab.reload()
  expect recollection_lines(tab) == ["It remembers your last game.", "7,750 points caught 0 times"]
}

test "looking at a game that beats the saved best doesn't set one, and the next game still can" {
  set_time_limit(120s)
  tab = open_remembering([memorized])
  tab.store(:local, "best-points", "500")
  tab.click(listed(1))
  expect tab.texts(css(".best")) == ["Your best is 500 points."]
  tab.click("Start over")
  expect tab.stored(:local, "best-points") == "500"
  wake(tab)
  finish_exactly(tab, memorized)
  expect tab.texts(css(".best")) == ["A new best: 1,628 points!"]
}

// All that a closing screen says of its game, and what it copies.
fn closing_screen(tab: BrowserTab) -> List<Text> {
  rounds = List.filled_by(
    40,
    i => tab.name_of(css(".strip:nth-child({1 + i / 20}) > :nth-child({2 + i % 20})")),
  )
  parts = ".scoreboard, .legend, .habit-card, .notes h2, .summary, .notes section"
  tab.texts(css(parts)) + rounds + [copied_result(tab)]
}

test "each game opens just as it ended, even once the games that it drew on are pushed out" {
  set_time_limit(480s)
  first_seed = 6 * each(0..3)
  tab = open_muted()
  var endings = List<List<Text>>()
  for seed in first_seed..first_seed + 6 {
    wake(tab)
    finish_exactly(tab, drawn_morse(u32(seed)))
    endings.push(closing_screen(tab))
    tab.reload()
    for i, ending in endings.last_items(3) {
      open_listed(tab, i + 1)
      expect closing_screen(tab) == ending
      close_report(tab, "Back")
    }
  }
}

test "a game that drew on a forgotten one opens as it ended, and doesn't bring that one back" {
  set_time_limit(120s)
  tab = open_remembering([all_short])
  wake(tab)
  open_muted().click("Forget me")
  finish_exactly(tab, all_long)
  ending = closing_screen(tab)
  tab.reload()
  expect recollection_lines(tab) == ["It remembers your last game.", "930 points caught 36 times"]
  open_listed(tab, 1)
  expect closing_screen(tab) == ending

  // Only the forgotten game had short waits.
  saved = tab.stored(:local, "games") else panic("the game was saved")
  expect saved.contains(`"wait_ms":1500`) and not saved.contains(`"wait_ms":500`)
}

test "open notes stay open while another tab pushes their game out, and then forgets the rest" {
  set_time_limit(120s)
  tab = open_remembering([all_long, zigzag, zigzag])
  open_listed(tab, 1)
  opened = closing_screen(tab)
  other = open_finished_exactly(zigzag)
  expect closing_screen(tab) == opened and scoreboard(tab)[1] == "685"
  close_report(other, "Play again")
  other.click("Forget me")
  expect closing_screen(tab) == opened
  tab.click("Back")
  expect recollection_lines(tab).is_empty() and tab.stored(:local, "games") is none
  tab.press("space")
  expect tab.is_visible("Oh. It’s you.")
}
