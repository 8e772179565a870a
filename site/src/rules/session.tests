import ./samples { all_long, all_short, game_of, memory_of }

// Its switch goes off at 1200.
fn woken() -> Session {
  var session = Session()
  _ = session.press(0, Memory())
  session
}

test "the first press wakes the box, and isn't a round" {
  expect Session().phase(5000) == :asleep
  expect woken().phase(1199) == :on(1199)
  expect woken().phase(1200) == :waiting(0)
  expect woken().game.rounds.is_empty() and woken().score(600) == 0
}

test "a wait is timed from when the switch went off" {
  var session = woken()
  expect session.press(1700, Memory())
  expect session.game.rounds[0].press.wait_ms == 500
}

test "points climb while the switch is on, and stop when it goes off" {
  var session = woken()
  expect session.press(3000, Memory())
  expect [3000, 3420, 3999, 4000, 9000].map(now => session.score(now)) == [0, 42, 99, 100, 100]
}

test "pressing while the switch is on doesn't keep it on" {
  var session = woken()
  expect not session.press(1100, Memory())
  expect session == woken()
}

test "the lid opens once the fortieth round has paid out" {
  var session = woken()
  for round in 1..=40 { expect session.press(round * 10_000, Memory()) }
  expect session.phase(400_099) == :on(99)
  expect session.phase(400_100) == :ending(0)
  expect session.phase(400_800) == :open
  expect not session.press(400_200, Memory()) and not session.press(500_000, Memory())
}

test "all forty rounds keep the waits that were measured, despite presses in between" {
  waits_ms = List.filled_by(40, i => Size(980 + i))
  var session = woken(), now: Size = 0
  for wait_ms in waits_ms {
    expect not session.press(now + session.on_ms() - 1, Memory())
    now += session.on_ms() + wait_ms
    expect session.press(now, Memory())
  }

  expect session.game.rounds.map(round => round.press.wait_ms) == waits_ms
}

test "a game keeps the memory that it was woken with" {
  var session = Session()
  expect session.press(0, memory_of([all_long]))
  expect session.press(3000, memory_of([all_short]))
  expect session.game.memory == memory_of([all_long]) and session.game.sealed.wait == :long
}

test "a remembered game is open at once with its score, and a press does nothing to it" {
  past = memory_of([all_long]).games[0].transcript else panic("it was saved with one")
  var session = Session.looking_at(past)
  expect session.phase(0) == :open and session.score(0) == 685
  expect session.rounds() == game_of(all_long).rounds and session.transcript() == past
  expect not session.press(5000, Memory())
  expect session == Session.looking_at(past)
}
