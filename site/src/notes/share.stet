// A result that can be pasted to a friend.
import icons { Icon }
import widgets/toasts
import ../rules/chase
import ../rules/report
import ../rules/transcript { Transcript }

fn result_text(transcript: Transcript) -> Text {
  rounds = transcript.rounds
  var text =
    "The Box That Knows You caught me in {report.total_hits(rounds)} of {rounds.size} rounds."
  text.add(" I scored {chase.total_points(rounds).with_commas()}.")
  if transcript.earlier_games > 0 {
    text.add(" It remembered {transcript.earlier_games} of my games.")
  }

  for i, round in rounds {
    if i % 10 == 0 { text.add("\n") }
    text.add(if round.is_hit() { "👈" } else { "💡" })
  }

  text
}

pub view CopyResult(transcript: Transcript) {
  action copy_result() {
    skip if running

    if await Clipboard.write(result_text(transcript)) {
      toasts.show("Copied. See if a friend can do better.", kind: :success)
    } else {
      toasts.show("This browser wouldn’t copy it.", kind: :error)
    }
  }

  <button on.click={copy_result()}><Icon name={icons.clipboard}/>"Copy result"</button>
}
