import site
import widgets/toasts
import ./game
import ./masthead { Masthead }
import ./play/address_book { AddressBook }
import ./play/hint_strip { HintStrip }
import ./play/hold_button { HoldButton }
import ./play/meter { Meter }
import ./play/scene { Scene }
import ./play/speech { Speech }
import ./play/verdict { Verdict }
import ./report/report { Report }
import ./sound

const config = site.Config { base: "./" }

view Page() {
  <div
    class="page light"
    on.pointerdown={if not event.touch and not event.pen { sound.wake() }}
    on.pointerup={sound.wake()}
    on.keydown={press(event)}
    on.keyup={game.let_go(:key(event.key))}
  >
    <Masthead/>
    if game.is_over { <Report/> } else { <Party/> }
    <toasts.ToastList/>
  </div>
}

view Party() {
  <main class="party">
    <div class="stage"><Scene/><Speech/></div>
    <div class="gauges"><HintStrip/><Meter/></div>
    <div class="controls">
      if game.outcome is some(outcome) { <Verdict outcome={outcome}/> } else { <HoldButton/> }
    </div>
    <div class="cards"><AddressBook/></div>
  </main>
}

fn press(event: KeyEvent) {
  if event.key is not " " | "Enter" { return }
  sound.wake()
  if event.repeat {
    // A key that's still down when the breath runs out mustn't press the next button.
    event.prevent_default()
  } else if event.key == " " and game.outcome is none {
    // The space bar holds the button wherever the focus is.
    hold_button.press_key(event)
  }
}
