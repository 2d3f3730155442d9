// A button for each topic that a question can be about, and how many questions are left.
import widgets/shortcuts
import ../game
import ../rules/cards { Topic }
import ./resting

pub view Topics() {
  live left = game.evening.questions_left()

  // A click here leaves the focus where it was, so that the space bar goes on playing the game.
  <div class="topics" role="group" aria-label="Ask about" on.mousedown.prevent={}>
    <p class="questions-left" class.spent={@left == 0}>
      <b>"{@left}"</b>
      if @left == 1 { " question left" } else { " questions left" }
    </p>
    for topic in Topic.all { <TopicButton topic={topic}/> }
  </div>
}

view TopicButton(topic: Topic) {
  var is_touched = false

  // It isn't `disabled`, since a press on a disabled button would take the focus after all.
  <button
    class="plain topic topic-{topic.name}"
    class.rested-on={resting.topic == topic}
    aria-label={topic.label}
    aria-keyshortcuts={key_for(topic)}
    aria-pressed={game.waiting == topic}
    aria-disabled={not game.open_topics.has(topic)}
    on.click={game.choose(topic)}
    // A second finger's tap brings no click. So a touch chooses by itself, and its click is
    // prevented.
    on.pointerdown={
      @is_touched = event.touch
      if event.touch { game.choose(topic) }
    }
    on.touchend={if @is_touched { event.prevent_default() }}
    on.contextmenu.prevent={}
  >
    <strong>{topic.label}</strong>
    if game.waiting == topic { <small>"Waiting"</small> } else { <kbd>{key_for(topic)}</kbd> }
  </button>
}

fn key_for(topic: Topic) -> shortcuts.Keys { "{Int(topic) + 1}" }

var listener = shortcuts.Listener()

pub fn press_key(event: KeyEvent) {
  commands = Topic.all.map(topic => shortcuts.Command {
    id: topic,
    label: topic.label,
    keys: key_for(topic),
  })

  if not event.repeat and @listener.press(event, commands) is some(topic) { game.choose(topic) }
}
