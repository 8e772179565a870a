// The best score, which is kept in the browser.
import storage
import ./rules/chase
import ./rules/game { Game }

live saved = storage.slot("best-points", Size(0))

pub live points = @saved.value

// Whether the latest game beat all those before it.
pub var is_new = false

pub fn record(finished: Game) {
  proved require finished.rounds.size == 40

  score = chase.total_points(finished.rounds)
  @is_new = @saved.change(it => {
    is_better = score > it
    if is_better { it = score }
    is_better
  })
}
