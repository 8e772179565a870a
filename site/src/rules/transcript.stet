// All that the closing screen says of a finished game.
import json { Json }
import ./game { Round }
import ./habit { Evidence, Habit }
import ./memory { RightAnswers }
import ./predictor { Predictor }

type GameCount = Int where 0 <= it <= 3

// A predictor's record is its right answers in the earlier games, and in this one.
pub data Record { came_in: Int, right: RightAnswers }
Record is Json

// A habit's evidence in the earlier games.
pub data Precedent { habit: Habit, evidence: Evidence }
Precedent is Json

// Of the earlier games, it has only the totals that the report quotes, since they may be forgotten.
// `records` is in the order of the predictors' table, and each habit that was bet on has a
// precedent.
pub data Transcript {
  rounds: List<Round>,
  records: List<Record>,
  earlier_games: GameCount,
  precedents: List<Precedent>,
}
  where rounds.size == 40
    and records.size == 6
    and rounds.all(
      round => round.guess.habit is not some(bet) or precedents.any(one => one.habit == bet)
    )

Transcript is Json

pub fn Transcript.record(self, predictor: Predictor) -> Record { @records[Int(predictor)] }

pub fn Transcript.precedent(self, bet: Habit) -> Evidence {
  @precedents.first_where(one => one.habit == bet)?.evidence
    else panic("the report lists only habits that were bet on")
}
