// The figures in the closing report. They're all counted from the rounds that were played.
import ./game { Round }
import ./habit { Habit }
import ./predictor { Predictor }

const most_cards = 3

// How many rounds the box bet on something, and how many of those bets caught the player.
pub data Tally { bets: Int = 0, hits: Int = 0 }

fn Tally.add(edit self, round: Round) {
  @bets += 1
  if round.is_hit() { @hits += 1 }
}

// The finding that has no habit holds the blind guesses.
pub data Finding { habit: Habit?, tally: Tally }

pub fn total_hits(rounds: [Round]) -> Int {
  claim result
    == rounds.count(round => (round.guess.wait == :short) == (round.press.wait_ms < 1000))

  rounds.count(round => round.is_hit())
}

spec fn is_exact(finding: Finding, rounds: [Round]) -> Bool {
  finding.tally.bets == rounds.count(round => round.guess.habit == finding.habit)
    and finding.tally.hits
      == rounds.count(round => round.guess.habit == finding.habit and round.is_hit())
}

// Every habit that the box bet on, starting with the one that betrayed the player most often.
pub fn findings(rounds: [Round]) -> List<Finding> {
  claim never panics
  claim every finding in result { is_exact(finding, rounds) }

  // No round or hit is left out, or counted twice.
  claim result.sum(finding => finding.tally.bets) == rounds.size
  claim result.sum(finding => finding.tally.hits) == total_hits(rounds)

  // Each habit that was bet on has one line, and no other habit has any.
  claim every round in rounds { result.any(finding => finding.habit == round.guess.habit) }
  claim every finding in result { finding.tally.bets > 0 }
  claim every i in 0..result.size {
    every j in 0..i { result[i].habit != result[j].habit }
  }

  // The worst come first, and the blind guesses last.
  claim every i in 1..result.size {
    result[i - 1].habit is not none
      and (result[i].habit is none or result[i].tally.hits <= result[i - 1].tally.hits)
  }

  var found = List<Finding>()
  for done, round in rounds {
    invariant every finding in found { is_exact(finding, rounds[..done]) }
    invariant every earlier in rounds[..done] {
      found.any(finding => finding.habit == earlier.guess.habit)
    }

    invariant every i in 0..found.size {
      every j in 0..i { found[i].habit != found[j].habit }
    }

    if found.find_where(finding => finding.habit == round.guess.habit) is some(at) {
      found[at].tally.add(round)
    } else {
      var tally = Tally {}
      tally.add(round)
      found.push(Finding { habit: round.guess.habit, tally })
    }
  }

  found.sort_by(finding => (finding.habit is none, -finding.tally.hits, finding.tally.bets))
  found
}

// A habit that betrayed the player, and how many times it did.
pub data Betrayal { habit: Habit, hits: Int }

// The habits that get a card.
pub fn worst_betrayals(rounds: [Round]) -> List<Betrayal> {
  claim never panics
  claim result.size <= 3

  // Each did betray the player, just that often, and there are none only if no habit did.
  claim every one in result {
    one.hits >= 1
      and one.hits == rounds.count(round => round.guess.habit == one.habit and round.is_hit())
  }

  claim result.is_empty()
    == not rounds.any(round => round.guess.habit is not none and round.is_hit())

  // They're the report's first lines, and no habit with a hit is left out while there's room.
  spec lines = findings(rounds)
  claim result.size <= lines.size and every i in 0..result.size {
    lines[i].habit == result[i].habit and lines[i].tally.hits == result[i].hits
  }

  claim if result.size < 3 {
    every i in result.size..lines.size { lines[i].habit is none or lines[i].tally.hits == 0 }
  }

  var worst = List<Betrayal>()
  for finding in findings(rounds).first_items(most_cards) {
    found = finding.habit else break
    if finding.tally.hits == 0 { break }
    worst.push(Betrayal { habit: found, hits: finding.tally.hits })
  }

  worst
}

// The rounds in which the box followed this predictor.
pub fn tally_of(predictor: Predictor, rounds: [Round]) -> Tally {
  claim never panics
  claim result.bets == rounds.count(round => round.guess.predictor == predictor)
  claim result.hits == rounds.count(round => round.guess.predictor == predictor and round.is_hit())

  var tally = Tally {}
  for round in rounds {
    if round.guess.predictor == predictor { tally.add(round) }
  }

  tally
}
