import ./samples { all_long, all_short, game_of, memory_of, run }

fn transcript_of(morse: Str, earlier: [Str]) -> Transcript {
  game = game_of(morse, memory_of(earlier))
  if game.rounds.size != 40 { panic("a sample game has forty waits") }
  game.transcript()
}

test "a stranger's transcript has nothing from earlier games" {
  first = transcript_of(all_long, [])
  expect first.earlier_games == 0 and first.precedent(run("", :long)) == Evidence {}
  expect first.records == List.filled(6, Record { came_in: 0, right: 38 })
}

test "of an earlier game, it keeps the totals, and only for the habits that were bet on" {
  second = transcript_of(all_long, [all_short])
  expect second.earlier_games == 1
  expect second.record(:one_back) == Record { came_in: 40, right: 37 }
  expect second.precedents == [
    Precedent { habit: run("", :short), evidence: Evidence { chances: 40, kept: 40 } },
    Precedent { habit: run("-", :long), evidence: Evidence {} },
  ]
}
