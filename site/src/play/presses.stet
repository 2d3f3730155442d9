// Was that a hold or a click? Every event that can work the hold button is sorted out here.
//
//                                 with the help's switch off    with it on
//     a key or pointer goes down  it takes hold                 nothing yet
//     it comes up                 it lets go                    that's a click
//     the click that follows      nothing                       nothing
//     a click with no press       that's a click                that's a click
//
// One click takes hold, and the next lets go.
import browser
import ../game
import ../rules/play { Grip }
import ../saved
import ../sound

// With the switch on, these are down on the button, and each will be a click when it comes up.
var pending_clicks = Set<Grip>()

fn press(by: Grip) {
  if saved.stalls_by_click { @pending_clicks.add(by) } else { game.take_hold(by) }
}

fn lift(by: Grip) {
  if @pending_clicks.swap_remove(by) { toggle_hold() } else { game.let_go(by) }
}

fn toggle_hold() {
  if game.is_held_by_click { game.let_go(:click) } else { game.take_hold(:click) }
}

// A press that was interrupted, or that began in an earlier scene, is no click.
pub fn forget_pending_clicks() { @pending_clicks.clear() }

// Keys.

fn is_hold_key(event: KeyEvent) -> Bool { event.key is " " | "Enter" }

pub fn press_key(event: KeyEvent) {
  if not is_hold_key(event) { return }
  event.prevent_default()
  if not event.repeat { press(:key(event.key)) }
}

// The page hears every key, wherever the focus is.
pub fn press_key_on_page(event: KeyEvent) {
  if not is_hold_key(event) { return }
  sound.wake()
  if event.repeat {
    // A key that's still down when the breath runs out mustn't press the next button.
    event.prevent_default()
  } else if event.key == " " and event.target_is_self and game.outcome is none {
    // The space bar also holds the button when no control has the focus.
    press_key(event)
  }
}

pub fn lift_key(event: KeyEvent) { lift(:key(event.key)) }

// Mice, fingers and pens. Only a mouse's main button counts.

fn is_main_button(event: PointerEvent) -> Bool { event.button == 0 }

pub fn press_pointer(event: PointerEvent) {
  if is_main_button(event) { press(:pointer(event.id)) }
}

pub fn lift_pointer(event: PointerEvent) {
  if not is_main_button(event) { return }
  @trail.lifted_at = event.time_stamp
  lift(:pointer(event.id))
}

// While another of a mouse's buttons is down, the main one's press or release comes as a move.
pub fn move_pointer(event: PointerEvent) {
  if not is_main_button(event) { return }
  mouse = browser.event_of(event.handle)?.as<MouseEvent>() else return
  if (mouse.buttons & 1) == 0 { return lift_pointer(event) }

  // The other button may have gone down elsewhere, so the pointer isn't being followed yet.
  if document.query_selector(".hold") is some(button) { button.set_pointer_capture(event.id) }
  press_pointer(event)
}

pub fn cancel_pointer(event: PointerEvent) {
  by = Grip.pointer(event.id)
  _ = @pending_clicks.swap_remove(by)
  if game.grip == by { game.interrupt() }
}

// Clicks. A browser ends a pointer's press with a click, which mustn't count a second time.

// What has come before the next click: when a pointer last came up, and whether the last mouseup
// was the main button's.
data Trail { lifted_at: F64? = none, has_mouseup: Bool = false }

var trail = Trail {}

// A click this soon after a pointer came up belongs to that press.
const click_lag_ms = 500.0

// A real mouse or finger always sends a mouseup and then a counted click, so that's enough while
// the switch is off. The switch is for tools, which may leave out any of a mouse's events, so then
// only a pointer's release is trusted. That goes by time, since a long touch sends no click.
fn Trail.leads_to(self, event: PointerEvent, is_switch_on: Bool) -> Bool {
  if is_switch_on {
    @lifted_at is some(time) and event.time_stamp - time < click_lag_ms
  } else {
    @has_mouseup and event.click_count > 0
  }
}

pub fn note_mouseup(event: PointerEvent) { @trail.has_mouseup = is_main_button(event) }

// A mouseup doesn't go stale as a time does, so each new button has to start without one.
pub fn forget_mouseup() { @trail.has_mouseup = false }

pub fn click(event: PointerEvent) {
  ends_press = @trail.leads_to(event, saved.stalls_by_click)
  @trail = Trail {}
  if ends_press { return }
  sound.wake()
  toggle_hold()
}
