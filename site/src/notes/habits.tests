// Checks what the report says of each habit as a player would, from its heading and their waits.
import test_tabs { css, in_row }
import ../player { open_finished_after, open_finished_exactly }
import ../rules/samples { drawn_morse, game_of, memory_of }

with test_tabs

// Whether the first half of a heading, such as "After short-long", describes these rounds' end.
fn is_cued(cue: Str, earlier: [Round]) -> Bool {
  if cue == "Given the choice" { return true }
  last = earlier.last() else return false
  if cue == "When it catches you" { return last.is_hit() }
  if cue == "When you fool it" { return not last.is_hit() }
  waits = cue.strip_prefix("After ") else panic("a cue is one of those four")
  earlier.map(round => "{round.press.wait().name}").join("-").ends_with(waits)
}

// Whether the second half, such as "you go short.", describes this round.
fn is_kept(response: Str, earlier: [Round], round: Round) -> Bool {
  chosen = round.press.wait()
  previous = earlier.last().map(last => last.press.wait())
  match response {
    "you repeat yourself." => previous == chosen
    "you change pace." => previous != chosen
    else => response == "you go {chosen.name}."
  }
}

// How many times the habit was kept, and how many times its cue came up.
fn recount(cue: Str, response: Str, rounds: [Round]) -> (Int, Int) {
  cued = List.filled_by(40, i => i).filter(i => is_cued(cue, rounds[..i]))
  (cued.count(i => is_kept(response, rounds[..i], rounds[i])), cued.size)
}

test "all that's said of a habit is true of the whole game" {
  set_time_limit(120s)
  morse = drawn_morse(u32(each(0..40)))
  (tab, rounds) = (open_finished_exactly(morse), game_of(morse).rounds)
  for heading in tab.texts(css(".finding h4")) {
    (cue, some(response)) = heading.cut_text(", ") else continue
    (kept, chances) = recount(cue, response, rounds)
    ending = if 2 * kept <= chances { ", so it didn’t hold over the whole game." } else { "." }
    expect tab.texts(in_row(heading, css(".evidence")))
      == ["You did that {kept} times out of {chances}{ending}"]
  }
}

test "all that's said of a habit's past is true of the three remembered games" {
  set_time_limit(120s)
  first_seed = 4 * each(0..5)
  morses = List.filled_by(4, i => drawn_morse(u32(first_seed + i)))
  earlier = List.filled_by(3, i => morses[i][..])
  games = List.filled_by(4, i => game_of(morses[i], memory_of(earlier[..i])).rounds)
  tab = open_finished_after(earlier, morses[3])
  for heading in tab.texts(css(".finding h4")) {
    (cue, some(response)) = heading.cut_text(", ") else continue
    counts = games.map(rounds => recount(cue, response, rounds))
    (kept, chances) = counts[3]
    (past_kept, past_chances) = (counts[..3].sum(one => one.0), counts[..3].sum(one => one.1))
    var expected = "You did that {kept} {if kept == 1 { "time" } else { "times" }} out of {chances}"
    expected.add(
      if kept <= chances - kept { ", so it didn’t hold over the whole game." } else { "." }
    )
    if past_chances > 0 {
      expected.add(" In earlier games, {past_kept} out of {past_chances}.")
    }

    expect tab.texts(in_row(heading, css(".evidence"))) == [expected]
  }
}
