// The best score, which is kept in the browser.
import storage
import ./rules/chase
import ./rules/game { Game }

live saved = storage.slot("best-points", Size(0))

pub live points = @saved.value

// The latest game's score, if that beat all those before it.
var set_here: Int? = none

// Another tab can change the best score at any time.
pub live is_new = @set_here == @points

pub fn save_if_higher(finished: Game) {
  proved require finished.rounds.size == 40

  score = chase.total_points(finished.rounds)
  was_better = @saved.change(it => {
    is_better = score > it
    if is_better { it = score }
    is_better
  })

  @set_here = if was_better { score } else { none }
}
