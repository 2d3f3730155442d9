// The game's one control.
import ../game

pub view HoldButton() {
  <button
    class="plain hold"
    class.held={game.phase == :stalling}
    autofocus
    on.pointerdown={if event.button == 0 { game.take_hold(:pointer(event.id)) }}
    // Listening for moves makes the button follow a pointer that slides off it.
    on.pointermove={}
    on.pointerup={lift_pointer(event)}
    on.pointercancel={game.lose_hold(:pointer(event.id))}
    on.contextmenu={event.prevent_default()}
    on.keydown={if event.key is " " | "Enter" { press_key(event) }}
  >
    match game.phase {
      :waiting => {
        <small>"Press and hold, here or on the space bar"</small>
        <strong>"“This is my dear friend…”"</strong>
      }
      :stalling => {
        <small>"Let go to say"</small>
        <strong>"“{game.top.name}!”"</strong>
      }
      :interrupted => {
        <small>"You were interrupted. Hold to go on"</small>
        <strong>"“As I was saying…”"</strong>
      }
      else => {
        <small>"You said"</small>
        <strong>"“{game.introduction.spoken?.said.name else ""}!”"</strong>
      }
    }
  </button>
}

pub fn press_key(event: KeyEvent) {
  event.prevent_default()
  if not event.repeat { game.take_hold(:key(event.key)) }
}

fn lift_pointer(event: PointerEvent) { game.let_go(:pointer(event.id)) }
