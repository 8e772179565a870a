// All that the box ever learns about the player in a game is a list of presses.
import json { Json }

pub const long_wait_ms = 1000

pub type Wait = short | long
Wait is Json

pub fn Wait.opposite(self) -> Wait {
  if self == :short { :long } else { :short }
}

// A wait is timed from the moment that the switch went off. The rest of the gap between two presses
// is the box's own doing, and says nothing about the player.
pub data Press { wait_ms: Size, was_caught: Bool }
Press is Json

pub fn Press.wait(self) -> Wait {
  claim (result == :short) == (@wait_ms < 1000)

  classify(@wait_ms)
}

pub fn classify(wait_ms: Size) -> Wait {
  claim (result == :short) == (wait_ms < 1000)

  if wait_ms < long_wait_ms { :short } else { :long }
}
