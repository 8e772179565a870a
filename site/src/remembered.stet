// The finished games that the box remembers, which are kept in the browser.
import storage
import ./rules/game { Game }
import ./rules/memory { Memory }

live saved = storage.slot("games", Memory())

// Another tab can change this at any time, so a game keeps its own copy.
pub live games = @saved.value

// It goes after whatever is saved by now, and not after the games that it drew on.
pub fn add(finished: Game) {
  proved require finished.rounds.size == 40

  past = finished.as_past()
  @saved.change(it => it.add(past))
}
