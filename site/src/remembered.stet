// The finished games that the box remembers, which are kept in the browser.
//
// This isn't a storage.slot, since one whose save has failed holds on to its value, and would bring
// back games that another tab has forgotten. Here, only what's really saved is remembered.
import json
import storage
import ./rules/game { Game }
import ./rules/memory { Memory }

const storage_key = "games"

// Another tab can change this at any time, so a game keeps its own copy.
pub var games = saved()

live other_tabs = storage.watch(storage_key, on.outside_change: @games = saved())

fn saved() -> Memory {
  text = Storage.get(:local, storage_key) else return Memory()
  json.try_decode<Memory>(text) else Memory()
}

// It goes after whatever is saved by now, and not after the games that it drew on.
pub fn add(finished: Game) {
  proved require finished.rounds.size == 40

  var kept = saved()
  kept.add(finished.as_past())
  if Storage.set(:local, storage_key, json.encode(kept)) { @games = kept }
}

// A full device may refuse any save, but it allows a key to be removed.
pub fn forget() {
  _ = Storage.set(:local, storage_key, none)
  @games = saved()
}
