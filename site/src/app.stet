import ./game
import ./play/address_book { AddressBook }
import ./play/hint_strip { HintStrip }
import ./play/hold_button { HoldButton }
import ./play/meter { Meter }
import ./play/scene { Scene }
import ./play/speech { Speech }

view Page() {
  <div class="page light" on.keydown={press(event)} on.keyup={game.let_go(:key(event.key))}>
    <header><h1>"This Is My Dear Friend"</h1></header>
    <main class="party">
      <div class="stage"><Scene/><Speech/></div>
      <div class="controls"><HintStrip/><Meter/><HoldButton/></div>
      <div class="side"><AddressBook/></div>
    </main>
  </div>
}

// The space bar holds the button wherever the focus is.
fn press(event: KeyEvent) {
  if event.key == " " { hold_button.press_key(event) }
}
