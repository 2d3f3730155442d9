// The pointer that's holding the button has no click to spare, so it chooses a topic by resting on
// it.
import page
import ../game
import ../rules/cards { Topic }

const rest_time = 400ms

// A hand that trembles stays within this many pixels, and one that's passing over doesn't.
const most_drift = 16.0

data Rest { topic: Topic, pointer: Int, x: F64, y: F64, has_chosen: Bool = false }

var rest: Rest? = none

// The topic that's about to be chosen, if the pointer stays where it is.
pub live topic: Topic? = match @rest {
  some(Rest { topic, pointer, has_chosen: false, .. })
    if game.grip == :pointer(pointer) and game.open_topics.has(topic) => topic
  else => none
}

// The hold button has captured the pointer, so the topics hear nothing of it themselves.
pub fn follow(event: PointerEvent) {
  if game.grip != :pointer(event.id) { return }
  (x, y) = (event.client_x, event.client_y)
  under = topic_at(x, y)
  if @rest is some(rest) and under == rest.topic {
    if rest.has_chosen or (x - rest.x).hypot(y - rest.y) <= most_drift { return }
  }

  @rest = under.map(found => Rest { topic: found, pointer: event.id, x, y })
}

fn topic_at(x: F64, y: F64) -> Topic? {
  for candidate in Topic.all {
    box = page.rect(".topic-{candidate.name}") else continue
    if box.x <= x < box.x + box.width and box.y <= y < box.y + box.height { return candidate }
  }

  none
}

task choose_by_resting {
  run while @topic is not none
  restart on @rest

  await sleep(rest_time)
  resting = @rest else return
  game.choose(resting.topic)
  @rest = Rest { ..resting, has_chosen: true }
}
