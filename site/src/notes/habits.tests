// Checks what the report says of each habit as a player would, from its heading and their waits.
import test_tabs { css, in_row }
import ../player { open_finished_exactly }
import ../rules/samples { drawn_morse, game_of }

with test_tabs

// Whether the first half of a heading, such as "After short-long", describes these rounds' end.
fn is_cued(cue: Str, earlier: [Round]) -> Bool {
  if cue == "Given the choice" { return true }
  last = earlier.last() else return false
  if cue == "When it catches you" { return last.is_hit() }
  if cue == "When you fool it" { return not last.is_hit() }
  waits = cue.strip_prefix("After ") else panic("a cue is one of those four")
  earlier.map(round => "{round.press.wait().name}").join("-").ends_with(waits)
}

// Whether the second half, such as "you go short.", describes this round.
fn is_kept(response: Str, earlier: [Round], round: Round) -> Bool {
  chosen = round.press.wait()
  previous = earlier.last().map(last => last.press.wait())
  match response {
    "you repeat yourself." => previous == chosen
    "you change pace." => previous != chosen
    else => response == "you go {chosen.name}."
  }
}

test "all that's said of a habit is true of the whole game" {
  set_time_limit(120s)
  morse = drawn_morse(u32(each(0..40)))
  (tab, rounds) = (open_finished_exactly(morse), game_of(morse).rounds)
  for heading in tab.texts(css(".finding h4")) {
    (cue, some(response)) = heading.cut_text(", ") else continue
    cued = List.filled_by(40, i => i).filter(i => is_cued(cue, rounds[..i]))
    kept = cued.count(i => is_kept(response, rounds[..i], rounds[i]))
    ending = if 2 * kept <= cued.size { ", so it didn’t hold over the whole game." } else { "." }
    expect tab.texts(in_row(heading, css(".evidence")))
      == ["You did that {kept} times out of {cued.size}{ending}"]
  }
}
