// What the browser keeps from one visit to the next.
import json { Json }
import storage
import ./rules/bookmark { Bookmark, Ending, Kept }
import ./rules/evening { Evening, Party }

data Saved { best_charm: Int? = none, is_muted: Bool = false, stalls_by_click: Bool = false }
Saved is Json

live slot = storage.slot("dear-friend", Saved {})

pub live best_charm = @slot.value.best_charm
pub live is_muted = @slot.value.is_muted
pub live stalls_by_click = @slot.value.stalls_by_click

pub fn set_muted(muted: Bool) { save(it => it.is_muted = muted) }

pub fn set_stalls_by_click(is_on: Bool) { save(it => it.stalls_by_click = is_on) }

// Only an evening that's finished counts.
pub fn record_evening(evening: Evening) {
  charm = evening.final_charm() else return
  save(it => it.best_charm = max(it.best_charm else charm, charm))
}

// If the evening has taken the last of the room, it gives way.
fn save(change: pure fn(edit Saved)) {
  @slot.change(change)
  if not @slot.has_failed or kept() is none { return }
  drop_evening()
  @slot.change(change)
}

// The evening has a key of its own, so that damage to it can't reach the rest. It isn't a slot,
// which would keep a copy of any nonsense, and could fill the room that the best score needs.
const evening_key = "dear-friend-evening"

pub fn kept() -> Kept? {
  text = try Storage.get(:local, evening_key)
  if json.try_decode<Bookmark>(text) is some(bookmark) { return :bookmark(bookmark) }
  :ending(try json.try_decode<Ending>(text))
}

pub fn keep_evening(evening: Evening) { keep(json.encode(Bookmark(evening))) }

// Another tab may have gone to another party since, and that evening isn't over.
pub fn end_evening(party: Party) {
  if kept() is some(:bookmark(other)) and other.party != party { return }
  keep(json.encode(Ending { ended_party: party }))
}

// If there's no room, the older bookmark goes too, since it would take back what has happened.
fn keep(text: Str) {
  if not Storage.set(:local, evening_key, text) { drop_evening() }
}

fn drop_evening() { _ = Storage.set(:local, evening_key, none) }
