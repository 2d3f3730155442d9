// The awkwardness so far, and what a name would be worth right now.
import ../game
import ../rules/encounter
import ../rules/timing
import ../words/figures

pub view Meter() {
  live awkwardness = timing.awkwardness(game.introduction.held)

  <div class="meter">
    <p class="reading">
      "Awkwardness " <b>"{@awkwardness}"</b> " " <i>{atmosphere(@awkwardness)}</i>
    </p>
    <p class="stakes">
      "If right " <b class="gain">{stake(true)}</b> " if wrong " <b class="loss">{stake(false)}</b>
    </p>
    <div
      class="track"
      role="meter"
      aria-label="Awkwardness"
      aria-valuenow={@awkwardness}
      style.--filled="{@awkwardness}%"
    ></div>
  </div>
}

fn stake(is_right: Bool) -> Text {
  figures.signed(
    encounter.charm_for(game.introduction.listener(), game.introduction.held, is_right)
  )
}

table atmosphere(awkwardness: Int) -> Str {
  0..=5   => "Nobody suspects a thing."
  6..=13  => "A little effusive."
  14..=24 => "An eyebrow goes up."
  25..=39 => "Somebody coughs."
  40..=54 => "Heads are turning."
  55..=69 => "A waiter backs away."
  70..=89 => "Someone has started filming."
  else    => "You will have to move abroad."
}
