// The evening's report, set out as a newspaper's society page.
import browser
import icons { Icon }
import widgets/toasts
import ../game
import ../rules/hindsight
import ../saved
import ../words/figures
import ../words/gossip
import ./ledger { Ledger }
import ./replay { Replays }

pub view Report() {
  live right_names = game.outcomes.count(outcome => outcome.release.is_right)
  live seconds = game.evening.seconds_stalled()
  live gain = game.outcomes.sum(outcome => hindsight.gain(outcome))

  <main class="report">
    <header>
      <p class="dateline">
        <span>"The Evening’s Report"</span><span>"Party no. {game.evening.party}"</span>
      </p>
      <h2 tabindex="-1" autofocus>{gossip.headline(@right_names, game.charm)}</h2>
    </header>
    <dl class="totals">
      <div><dt>"Names right"</dt><dd>"{@right_names} of {game.outcomes.size}"</dd></div>
      <div><dt>"Seconds stalled"</dt><dd>"{@seconds}"</dd></div>
      <div><dt>"Your charm"</dt><dd>{figures.plain(game.charm)}</dd></div>
      <div><dt>"With one more hint each"</dt><dd>{figures.plain(game.charm + @gain)}</dd></div>
    </dl>
    <Ledger outcomes={game.outcomes}/>
    <Replays/>
    <footer>
      <button class="golden" on.click={game.start_another()}>
        <Icon name={icons.party_popper}/> "Another evening"
      </button>
      <button on.click={await copy_challenge()}>
        <Icon name={icons.link}/> "Challenge a friend"
      </button>
      if saved.best_charm is some(best) {
        <p class="best">"Your best evening: " <b>{figures.plain(best)}</b></p>
      }
    </footer>
  </main>
}

fn copy_challenge() {
  link = "{window.location.origin}{window.location.pathname}?party={game.evening.party}"
  if await Clipboard.write(
    "I left this party with {figures.plain(game.charm)} charm. Your turn: {link}"
  ) {
    toasts.show("Copied a link to this party, with the same five strangers.", kind: :success)
  } else {
    toasts.show("This browser wouldn’t copy the link. It’s {link}", kind: :warning, duration: 0s)
  }
}
