// The button that stalls, and says the name. presses.stet decides what each of its events means.
import ../game
import ../saved
import ./presses
import ./resting

pub view HoldButton() {
  task start_afresh { presses.forget_mouseup() }

  <button
    class="plain hold"
    class.held={game.phase == :stalling}
    autofocus
    on.pointerdown={
      presses.press_pointer(event)
      resting.follow(event)
    }
    // Listening for moves also makes the button follow a pointer that slides off it.
    on.pointermove={
      presses.move_pointer(event)
      resting.follow(event)
    }
    on.pointerup={presses.lift_pointer(event)}
    on.pointercancel={presses.cancel_pointer(event)}
    // The other buttons mustn't cut a hold short by leaving the page or opening a menu.
    on.mouseup.prevent={presses.note_mouseup(event)}
    on.contextmenu={event.prevent_default()}
    on.keydown={presses.press_key(event)}
    // Some browsers click as the space bar comes up, even if its press was prevented.
    on.keyup={if event.key == " " { event.prevent_default() }}
    on.click={presses.click(event)}
  >
    match game.phase {
      :waiting => {
        <small>
          if saved.stalls_by_click { "Click to stall" } else { "Press and hold" }
          ", here or on the space bar"
        </small>
        <strong>"“This is my dear friend…”"</strong>
      }
      :stalling => {
        <small>
          if game.is_held_by_click { "Click again to say" } else { "Let go to say" }
        </small>
        <strong>"“{game.top.name}!”"</strong>
      }
      :interrupted => {
        <small>
          "You were interrupted. "
          if saved.stalls_by_click { "Click to go on" } else { "Hold to go on" }
        </small>
        <strong>"“As I was saying…”"</strong>
      }
      else => {
        <small>"You said"</small>
        <strong>"“{game.introduction.spoken?.said.name else ""}!”"</strong>
      }
    }
  </button>
}
