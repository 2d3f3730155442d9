// How an introduction went. This takes the button's place once a name has been said.
import icons { Icon }
import ../game
import ../rules/introduction { Outcome }
import ../rules/timing
import ../saved
import ../words/figures

pub view Verdict(outcome: Outcome) {
  release = outcome.release

  <div class="verdict" class.wrong={not release.is_right}>
    <p id="verdict">
      <strong>
        if release.is_right { "That’s the one! " } else { "Wrong name. " }
        "{figures.signed(release.charm)} charm"
      </strong>
      <small>{explanation(outcome)}</small>
    </p>
    <button
      class="golden"
      autofocus
      aria-describedby="verdict"
      on.click={if game.evening.is_last() { game.go_home() } else { game.move_on() }}
    >
      if game.evening.is_last() { "Read the report" } else { "Next guest" }
      <Icon name={icons.arrow_right}/>
    </button>
  </div>
}

fn explanation(outcome: Outcome) -> Text {
  (held, percent) = (outcome.release.held, outcome.release.percent)
  hints = timing.hints_by(held)
  if hints == 0 {
    advice = if saved.stalls_by_click { "" } else { ", or see the help" }
    return "You let go before the first hint. Keep holding next time{advice}."
  }

  if held == timing.breath_ms { return "You ran out of breath, {percent}% sure." }
  "You let go after {hints.with_noun("hint", "hints")}, {percent}% sure."
}
