// The bar along the top: the title, how far the evening has got, and the score.
import icons { Icon }
import ./game
import ./help { Help }
import ./rules/listeners { Listener }
import ./sound { SoundButton }
import ./words/figures
import ./words/small_talk

pub var shows_help = false

pub view Masthead() {
  fn open_help() {
    game.interrupt()
    @shows_help = true
  }

  fn close_help() {
    @shows_help = false
    game.leave_help()
  }

  <header class="masthead">
    <h1>"This Is My Dear Friend" <span aria-hidden="true">"…"</span></h1>
    <ol class="progress" aria-label="The evening so far">
      for position, listener in Listener.all key position {
        <Step position={position} listener={listener}/>
      }
    </ol>
    <p class="score"><b>{figures.plain(game.charm)}</b> " charm"</p>
    // A click here leaves the focus where it was, so that the space bar goes on playing the game.
    <div class="tools" on.mousedown.prevent={}>
      <SoundButton class="plain"/>
      <button class="plain" aria-label="How to play" on.click={open_help()}>
        <Icon name={icons.circle_help}/>
      </button>
    </div>
  </header>
  if @shows_help { <Help on.close={close_help()}/> }
}

view Step(position: Int, listener: Listener) {
  title = small_talk.part(listener).title

  match game.outcomes.get(position)?.release.is_right {
    some(true) => <li class="right" aria-label="{title}: right"><Icon name={icons.check}/></li>
    some(false) => <li class="wrong" aria-label="{title}: wrong"><Icon name={icons.x}/></li>
    none => <li aria-current={if position == game.evening.position { "step" }}>
      "{position + 1}"
    </li>
  }
}
