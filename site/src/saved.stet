// What the browser keeps from one visit to the next.
import json { Json }
import storage

data Saved { best_charm: Int? = none }
Saved is Json

live slot = storage.slot("dear-friend", Saved {})

pub live best_charm = @slot.value.best_charm

pub fn record_evening(charm: Int) {
  @slot.change(it => it.best_charm = max(it.best_charm else charm, charm))
}
