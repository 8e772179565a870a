// What the box knows of a player from their earlier games.
import json { Json }
import ./habit { Evidence, Habit }
import ./predictor { Predictor }
import ./press { Press }
import ./transcript { Transcript }

const most_games = 3

pub type RightAnswers = Int where 0 <= it <= 40
type Points = Int where 400 <= it <= 8000

// A finished game. Its scores depended on games that may since have gone, so they can't be worked
// out again from its presses. `right` has a count for each predictor, in the order of their table.
pub data PastGame {
  presses: List<Press>,
  right: List<RightAnswers>,
  points: Points,
  // This is only for showing. It's none for a game that was saved before transcripts were kept.
  transcript: Transcript? = none,
} where presses.size == 40 and right.size == 6

PastGame is Json

pub fn PastGame.times_caught(self) -> Int { @presses.count(press => press.was_caught) }

// The oldest game is first.
pub type Memory { pub readonly games: List<PastGame> } where games.size <= 3
pub Memory is Json { is_saved = true }

pub fn Memory.new() -> Memory { Memory { games: [] } }

pub fn Memory.is_empty(self) -> Bool { @games.is_empty() }

pub fn Memory.add(edit self, finished: PastGame) {
  // The new game is there once, at the end. Only the oldest makes way for it, and only if it must.
  claim @games.size == min(old @games.size + 1, 3)
  claim @games[@games.size - 1] == finished
  claim @games[..@games.size - 1] == (old @games).last_items(2)

  @games = @games.last_items(most_games - 1).list() + [finished]
}

// All the remembered presses, oldest first.
pub fn Memory.presses(self) -> List<Press> { @games.flat_map(past => past.presses) }

pub fn Memory.total_rounds(self) -> Int {
  claim result == 40 * @games.size

  @games.sum(past => past.presses.size)
}

// The right answers that a predictor comes in with.
pub fn Memory.right(self, predictor: Predictor) -> Int {
  claim result == @games.sum(past => past.right[Int(predictor)])

  @games.sum(past => Int(past.right[Int(predictor)]))
}

// Each game is counted by itself, so that a cue never reaches from one into the next.
pub fn Memory.evidence(self, sought: Habit) -> Evidence {
  claim result.chances == @games.sum(past => sought.evidence(past.presses).chances)
  claim result.kept == @games.sum(past => sought.evidence(past.presses).kept)

  var total = Evidence {}
  for past in @games { total = total.plus(sought.evidence(past.presses)) }
  total
}

// What's saved is read back just as it was.
pub proof fn reads_back(kept: Memory) { claim json.try_decode<Memory>(json.encode(kept)) == kept }
