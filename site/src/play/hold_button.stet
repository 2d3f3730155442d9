// The button that stalls, and says the name.
import browser
import ../game
import ../saved
import ../sound
import ./resting

// When a pointer last came up, unless its click has come since.
var lifted_at: F64? = none

pub view HoldButton() {
  // A mouse or a finger sends a mouseup just before its click, and a tool that only clicks doesn't.
  var expects_click = false

  <button
    class="plain hold"
    class.held={game.phase == :stalling}
    autofocus
    on.pointerdown={
      if event.button == 0 { game.press(:pointer(event.id)) }
      resting.follow(event)
    }
    // Listening for moves also makes the button follow a pointer that slides off it.
    on.pointermove={
      if event.button == 0 { change_main_button(event) }
      resting.follow(event)
    }
    on.pointerup={if event.button == 0 { lift_pointer(event) }}
    on.pointercancel={game.lose_hold(:pointer(event.id))}
    // The other buttons mustn't cut a hold short by leaving the page or opening a menu.
    on.mouseup={
      event.prevent_default()
      @expects_click = event.button == 0
    }
    on.contextmenu={event.prevent_default()}
    on.keydown={if event.key is " " | "Enter" { press_key(event) }}
    // Some browsers click as the space bar comes up, even if its press was prevented.
    on.keyup={if event.key == " " { event.prevent_default() }}
    on.click={
      click(event, @expects_click)
      @expects_click = false
    }
  >
    match game.phase {
      :waiting => {
        <small>
          if saved.stalls_by_click { "Click to stall" } else { "Press and hold" }
          ", here or on the space bar"
        </small>
        <strong>"“This is my dear friend…”"</strong>
      }
      :stalling => {
        <small>
          if game.is_held_by_click { "Click again to say" } else { "Let go to say" }
        </small>
        <strong>"“{game.top.name}!”"</strong>
      }
      :interrupted => {
        <small>
          "You were interrupted. "
          if saved.stalls_by_click { "Click to go on" } else { "Hold to go on" }
        </small>
        <strong>"“As I was saying…”"</strong>
      }
      else => {
        <small>"You said"</small>
        <strong>"“{game.introduction.spoken?.said.name else ""}!”"</strong>
      }
    }
  </button>
}

pub fn press_key(event: KeyEvent) {
  event.prevent_default()
  if not event.repeat { game.press(:key(event.key)) }
}

// While another of a mouse's buttons is down, the main one's press or release comes as a move.
fn change_main_button(event: PointerEvent) {
  mouse = browser.event_of(event.handle)?.as<MouseEvent>() else return
  if (mouse.buttons & 1) == 0 { return lift_pointer(event) }

  // The other button may have gone down elsewhere, so the pointer isn't being followed yet.
  if document.query_selector(".hold") is some(button) { button.set_pointer_capture(event.id) }
  game.press(:pointer(event.id))
}

fn lift_pointer(event: PointerEvent) {
  @lifted_at = event.time_stamp
  game.lift(:pointer(event.id))
}

// A click that follows a press has been dealt with as that press.
fn click(event: PointerEvent, follows_mouseup: Bool) {
  lifted = @lifted_at.take()
  follows_press = if saved.stalls_by_click {
    // A tool may send any of a mouse's events, and a long touch sends no click, so this goes by
    // time.
    lifted is some(time) and event.time_stamp - time < 500.0
  } else {
    follows_mouseup and event.click_count > 0
  }

  if follows_press { return }
  sound.wake()
  game.toggle_hold()
}
