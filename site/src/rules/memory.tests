import json
import ./chase
import ./samples { all_long, all_short, game_of, memorized, memory_of, played, run, scores, zigzag }

test "a fourth game pushes out the first, and the rest keep the scores that they had" {
  kept = memory_of([all_long, zigzag, zigzag, zigzag])
  expect scores(kept) == [(781, 36), (497, 39), (497, 39)]
  expect kept.right(:two_back) == 115 and kept.right(:favorite) == 60
  expect kept.total_rounds() == 120
}

test "a stranger's game is remembered with the score that it has always had" {
  expect [all_long, all_short, zigzag].flat_map(morse => scores(memory_of([morse])))
    == [(685, 38), (447, 40), (737, 37)]
}

test "a memorized list only works once" {
  expect scores(memory_of([memorized, memorized])) == [(7750, 0), (1628, 27)]
}

test "a predictor that came in losing has no head start, and no handicap" {
  kept = memory_of([memorized])
  rounds = game_of(memorized, kept).rounds
  expect rounds[0].guess.predictor == :nerves and kept.right(:nerves) == 14
  expect rounds[0].is_hit() and rounds[1].guess.predictor == :nerves
  expect rounds[..2].map(round => round.guess.confidence) == [0, 1]
}

test "a head start of three is lost in three rounds" {
  rounds = game_of(all_long, memory_of([all_short])).rounds
  expect rounds[..7].map(round => round.guess.confidence) == [3, 2, 1, 0, 1, 2, 3]
  expect rounds[..4].all(round => round.guess.predictor == :favorite and not round.is_hit())
  expect rounds[4].guess.predictor == :one_back
  expect [5, 6, 7].map(count => chase.last_points(rounds[..count])) == [23, 17, 10]
}

test "a cue never reaches from one game into the next" {
  kept = memory_of([all_short, all_long])
  expect kept.evidence(run(".", :long)) == Evidence { chances: 39, kept: 0 }
  expect kept.evidence(run(".-", :long)) == Evidence {}
  expect game_of("", memory_of([zigzag])).sealed.habit is none
}

test "the waits that say when to expect a press reach back, past a game with none of that kind" {
  var kept = Memory()
  kept.add(played([2500; 40]).as_past())
  expect game_of("---", kept).rounds.map(round => round.guess.expected_ms) == [2500, 2500, 1500]

  kept.add(played([300; 40], kept).as_past())
  guess = game_of("-", kept).sealed
  expect guess.wait == :long and guess.expected_ms == 2500
}

test "a game that was saved with no transcript is still read, and counts for just as much" {
  older = json.decode<Memory>(samples.saved_without_transcript())
  expect scores(older) == [(685, 38)] and older.games[0].transcript is none
  expect game_of(zigzag, older).rounds == game_of(zigzag, memory_of([all_long])).rounds
}

test "a saved game keeps its transcript after the games that it drew on have gone" {
  kept = json.decode<Memory>(json.encode(memory_of([all_long, zigzag, zigzag, zigzag])))
  oldest = kept.games[0].transcript else panic("it was saved with one")
  expect oldest.rounds == game_of(zigzag, memory_of([all_long])).rounds
  expect oldest.earlier_games == 1 and oldest.record(:favorite).came_in == 38
  expect oldest.precedent(run("", :long)) == Evidence { chances: 40, kept: 40 }
}
