import browser
import widgets/toasts
import ./best
import ./notes/notes { Notes }
import ./notes/share { CopyResult }
import ./notes/wording
import ./play
import ./pointer
import ./recollection { Recollection }
import ./remembered
import ./rules/game { round_count }
import ./rules/report
import ./rules/session { Session }
import ./sound
import ./stage { Stage }
import ./tape { Tape }
import ./toolbar { Toolbar }

// A press that does nothing, such as one after the fortieth, never has the game remembered again.
claim before remembered.add(_) { Session.press returned true }

// Looking at a game saves nothing, since no press does anything then.
claim before best.save_if_higher(_) { Session.press returned true }

claim never uses Storage.set except [
  remembered.add,
  remembered.forget,
  best.save_if_higher,
  sound.toggle,
]

view Page() {
  <main
    class="room dark"
    class.open={play.is_open}
    class.remembers={not play.is_stranger}
    on.mount={pointer.watch(element)}
    on.pointerdown={pointer.date(event)}
    on.keydown={if event.key == " " and event.target_is_self { stage.press_key(event) }}
  >
    <header>
      <h1>"The Box That Knows You"</h1>
      <Toolbar/>
    </header>
    <div class="game">
      <Scoreboard/>
      <Stage/>
      <div class="desk">
        if play.phase == :asleep {
          <Instructions/>
          <Recollection/>
          <BestScore is_new={false}/>
        } else {
          <Tape rounds={play.rounds}/>
          if 0 < play.rounds.size < round_count { <Following/> }
        }
      </div>
    </div>
    if play.transcript is some(transcript) {
      <Notes transcript={transcript}>
        <button class="primary" on.click={close_report(event)}>
          if play.is_looking_back { "Back" } else { "Play again" }
        </button>
        <CopyResult transcript={transcript}/>
        <BestScore is_new={play.is_new_best}/>
      </Notes>
    }
    <toasts.ToastList/>
  </main>
}

fn close_report(click: PointerEvent) {
  play.start_over()
  pointer.rest_after(click)
}

view Scoreboard() {
  <dl class="scoreboard">
    <div><dt>"Rounds"</dt><dd>"{play.rounds.size}"<small>" / {round_count}"</small></dd></div>
    <div class="points" class.earning={play.is_on}>
      <dt>"Points"</dt><dd>{play.score.with_commas()}</dd>
    </div>
    <div><dt>"Caught"</dt><dd>"{report.total_hits(play.rounds)}"</dd></div>
  </dl>
}

view Instructions() {
  <ol class="instructions">
    <li>
      <b>"Switch it on. "</b>
      "Tap the box or press Space to wake it. After that, you score for as long as the light is on."
    </li>
    <li>
      <b>"Pick your moment. "</b>
      "When it switches off, press again after a short wait (under a second) or a long one."
    </li>
    <li>
      <b>"Keep it guessing. "</b>
      "If it has guessed which, its finger will be ready. You have forty rounds."
    </li>
  </ol>
}

view Following() {
  live leader = play.session.game.sealed.predictor
  live memory = play.session.game.memory
  live right = @leader.right(@memory, game.presses_of(play.rounds))

  <p class="following">
    "Following its best predictor, "
    <b>{@leader.title}</b>
    ", which has {@right} of {play.rounds.size} right."
    if wording.came_in(@memory.right(@leader), @memory.games.size) is some(words) { " {words}" }
  </p>
}

view BestScore(is_new: Bool) {
  if best.points == 0 { return }

  points = best.points.with_commas()

  <p class="best">
    if is_new { "A new best: {points} points!" } else { "Your best is {points} points." }
  </p>
}
