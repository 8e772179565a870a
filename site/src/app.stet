import ./play
import ./rules/game { round_count }
import ./rules/report
import ./stage { Stage }

view Page() {
  <main class="room dark" on.keydown.space={if event.target_is_self { stage.press_key(event) }}>
    <header>
      <h1>"The Box That Knows You"</h1>
    </header>
    <div class="game">
      <Scoreboard/>
      <Stage/>
    </div>
  </main>
}

view Scoreboard() {
  <dl class="scoreboard">
    <div><dt>"Rounds"</dt><dd>"{play.rounds.size}"<small>" / {round_count}"</small></dd></div>
    <div class="points" class.earning={play.is_on}>
      <dt>"Points"</dt><dd>{play.score.with_commas()}</dd>
    </div>
    <div><dt>"Caught"</dt><dd>"{report.total_hits(play.rounds)}"</dd></div>
  </dl>
}
