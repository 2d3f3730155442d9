// What the browser keeps from one visit to the next.
import json { Json }
import storage
import ./rules/evening { Evening }

data Saved { best_charm: Int? = none, is_muted: Bool = false }
Saved is Json

live slot = storage.slot("dear-friend", Saved {})

pub live best_charm = @slot.value.best_charm
pub live is_muted = @slot.value.is_muted

pub fn set_muted(muted: Bool) { @slot.change(it => it.is_muted = muted) }

// Only an evening that's finished counts.
pub fn record_evening(evening: Evening) {
  charm = evening.final_charm() else return
  @slot.change(it => it.best_charm = max(it.best_charm else charm, charm))
}
