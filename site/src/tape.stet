// The paper tape, on which the box prints each guess under a seal that the next press breaks.
import ./mark { Mark }
import ./rules/game { Round, round_count }

// The tape is in two strips, so that it can fold on a narrow screen.
const strip_length = round_count / 2

pub view Tape(rounds: List<Round>) {
  <section class="tape" aria-label="The rounds">
    <div class="strips light">
      for start in [0, strip_length] {
        <div class="strip">
          <div class="labels" aria-hidden="true"><span>"Box"</span><span>"You"</span></div>
          for index in start..start + strip_length {
            if rounds.get(index) is some(round) {
              <Played round={round} number={index + 1}/>
            } else if index == rounds.size {
              <div class="cell" role="img" aria-label="Round {index + 1}: the guess is sealed">
                <span class="seal"></span>
              </div>
            } else {
              <div class="cell"></div>
            }
          }
        </div>
      }
    </div>
    <Legend has_seal={rounds.size < round_count}/>
  </section>
}

view Played(round: Round, number: Int) {
  <div
    class="cell played"
    class.hit={round.is_hit()}
    role="img"
    aria-label="Round {number}: guessed {round.guess.wait.name}, was {round.press.wait().name}"
  >
    <Mark wait={round.guess.wait}/>
    <Mark wait={round.press.wait()}/>
  </div>
}

view Legend(has_seal: Bool) {
  <p class="legend" aria-hidden="true">
    <span><Mark wait={:short}/>"short"</span>
    <span><Mark wait={:long}/>"long"</span>
    <span><span class="swatch"></span>"caught"</span>
    if has_seal { <span><span class="seal"></span>"next guess, sealed"</span> }
  </p>
}
