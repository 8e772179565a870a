// The best score, which is kept in the browser.
import storage

live saved = storage.slot("best-points", Size(0))

pub live points = @saved.value

// Whether the latest game beat all those before it.
pub var is_new = false

pub fn record(score: Int) {
  @is_new = @saved.change(it => {
    is_better = score > it
    if is_better { it = score }
    is_better
  })
}
