// What the browser keeps from one visit to the next.
import json { Json }
import storage
import ./rules/bookmark { Bookmark }
import ./rules/evening { Evening, Party }

data Saved { best_charm: Int? = none, is_muted: Bool = false }
Saved is Json

live slot = storage.slot("dear-friend", Saved {})

pub live best_charm = @slot.value.best_charm
pub live is_muted = @slot.value.is_muted

pub fn set_muted(muted: Bool) { save(it => it.is_muted = muted) }

// Only an evening that's finished counts.
pub fn record_evening(evening: Evening) {
  charm = evening.final_charm() else return
  save(it => it.best_charm = max(it.best_charm else charm, charm))
}

// If the evening has taken the last of the room, it gives way.
fn save(change: pure fn(edit Saved)) {
  @slot.change(change)
  if not @slot.has_failed or bookmark() is none { return }
  drop_bookmark()
  @slot.change(change)
}

// The evening has a key of its own, so that damage to it can't reach the rest. It isn't a slot,
// which would keep a copy of any nonsense, and could fill the room that the best score needs.
const evening_key = "dear-friend-evening"

pub fn bookmark() -> Bookmark? {
  json.try_decode<Bookmark>(try Storage.get(:local, evening_key))
}

// If there's no room, the older bookmark goes too, since it would take back what has happened.
pub fn keep_evening(evening: Evening) {
  if not Storage.set(:local, evening_key, json.encode(Bookmark(evening))) { drop_bookmark() }
}

// Another tab may have gone to another party since, and that evening isn't over.
pub fn end_evening(party: Party) {
  if bookmark()?.party == party { drop_bookmark() }
}

fn drop_bookmark() { _ = Storage.set(:local, evening_key, none) }
