import site
import widgets/toasts
import ./game
import ./masthead { Masthead }
import ./play/address_book { AddressBook }
import ./play/hint_strip { HintStrip }
import ./play/hold_button { HoldButton }
import ./play/meter { Meter }
import ./play/presses
import ./play/scene { Scene }
import ./play/speech { Speech }
import ./play/topics { Topics }
import ./play/verdict { Verdict }
import ./report/report { Report }
import ./rules/bookmark { Bookmark }
import ./rules/deal
import ./rules/introduction { Introduction }
import ./rules/play { Play }
import ./saved
import ./sound

const config = site.Config { base: "./" }

// These cover every handler, action and task on the page, including any that's added later.

// An evening is only dealt as the page loads, or once the last one is over, and is only brought
// back as the page loads or catches up with another.
claim never uses Play.new except [game.play, Play.start_another, Play.catch_up]
claim never uses Play.arrive except [game.play]
claim never uses Play.catch_up except [game.catch_up]
claim never uses Bookmark.replay except [Play.arrive, Play.catch_up]

// No move is made, and no place is saved, until the page has found that it's up to date.
claim before Play.take_hold(_, _) { Play.catch_up returned false }
claim before Play.let_go(_, _) { Play.catch_up returned false }
claim before Play.choose(_, _) { Play.catch_up returned false }
claim before Play.move_on(_) { Play.catch_up returned false }
claim before Play.go_home(_) { Play.catch_up returned false }
claim before saved.keep_evening(_) { Play.catch_up returned false }
claim before saved.end_evening(_) { Play.catch_up returned false }

// Letting go goes through the functions for a key or a pointer coming up or a bare click, and only
// the task that runs during a hold passes time.
claim never uses Play.let_go except [presses.lift_key, presses.lift_pointer, presses.click]
claim never uses Play.stall except [game.keep_talking]

// Nothing finds out a stranger or a hint early, by dealing the party again or playing on in a copy.
claim never uses deal.deal except [Play.new, Bookmark.replay]
claim never uses Introduction.stall except [Play.stall, Bookmark.replay]
claim never uses Introduction.release except [Play.let_go, Play.stall, Bookmark.replay]

// No question is asked behind the evening's back.
claim never uses Introduction.choose except [Play.choose, Bookmark.replay]

view Page() {
  <div
    class="page light"
    class.leaving-help={game.is_leaving_help}
    // A press that does nothing doesn't take the focus either.
    on.mousedown={if game.is_leaving_help { event.prevent_default() }}
    on.pointerdown={if not event.touch and not event.pen { sound.wake() }}
    on.pointerup={sound.wake()}
    on.keydown={
      if not masthead.shows_help { topics.press_key(event) }
      presses.press_key_on_page(event)
    }
    on.keyup={presses.lift_key(event)}
  >
    <Masthead/>
    if game.is_over { <Report/> } else { <Party/> }
    <toasts.ToastList class.at-party={not game.is_over}/>
  </div>
}

view Party() {
  <main class="party">
    <div class="stage"><Scene/><Speech/></div>
    <div class="gauges"><HintStrip/><Meter/></div>
    <div class="controls">
      <Topics/>
      if game.outcome is some(outcome) { <Verdict outcome={outcome}/> } else { <HoldButton/> }
    </div>
    <div class="cards"><AddressBook/></div>
  </main>
}
