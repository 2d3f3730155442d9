// The evening's report, set out as a newspaper's society page.
import icons { Icon }
import ../game
import ../rules/hindsight
import ../words/figures
import ../words/gossip
import ./ledger { Ledger }
import ./replay { Replays }

pub view Report() {
  live right_names = game.outcomes.count(outcome => outcome.release.is_right)
  live seconds = game.outcomes.sum(outcome => outcome.release.held / 1000)
  live gain = game.outcomes.sum(outcome => hindsight.gain(outcome))

  <main class="report">
    <header>
      <p class="dateline">
        <span>"The Evening’s Report"</span><span>"Party no. {game.evening.party}"</span>
      </p>
      <h2 tabindex="-1" autofocus>{gossip.headline(@right_names, game.charm)}</h2>
    </header>
    <dl class="totals">
      <div><dt>"Names right"</dt><dd>"{@right_names} of {game.outcomes.size}"</dd></div>
      <div><dt>"Seconds stalled"</dt><dd>"{@seconds}"</dd></div>
      <div><dt>"Your charm"</dt><dd>{figures.plain(game.charm)}</dd></div>
      <div><dt>"With one more hint each"</dt><dd>{figures.plain(game.charm + @gain)}</dd></div>
    </dl>
    <Ledger outcomes={game.outcomes}/>
    <Replays/>
    <footer>
      <button class="golden" on.click={game.start_another()}>
        <Icon name={icons.party_popper}/> "Another evening"
      </button>
    </footer>
  </main>
}
