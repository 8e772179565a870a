import ../rules/memory { Memory }

// A session that has just been pressed for the last of these waits.
fn after_waits(waits_ms: [Int]) -> Session {
  var session = Session(), now = 0
  _ = session.press(now, Memory())
  for wait_ms in waits_ms {
    now += session.on_ms() + wait_ms
    _ = session.press(now, Memory())
  }

  session
}

expect Pose(Session(), :asleep) == Pose { finger: hidden, lever: 0.0, lid: 0.0 }

test "a box that knows the player waits at the switch, with its lid up" {
  pose = Pose(after_waits([700; 6]), :waiting(650))
  expect pose.finger == poised and pose.lever == 0.0 and pose.lid > 25.0
}

test "the lever is on at a press, and the finger has pushed it off when the points stop" {
  session = after_waits([700, 700, 700, 700, each(0, 300, 700, 1010, 5000)])
  expect Pose(session, :on(0)).lever == 1.0
  expect Pose(session, :on(session.on_ms())) == Pose(session, :waiting(0))
}

test "a wrong guess startles the finger back into the box" {
  session = after_waits([700, 700, 700, 700, 1000])
  expect Pose(session, :on(0)).finger == poised
  expect Pose(session, :on(400)) == Pose { finger: hidden, lever: 1.0, lid: 0.0 }
}
