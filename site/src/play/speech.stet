// The speech bubbles and name tags that lie over the scene.
import ../game
import ../rules/hints { Hint }
import ../rules/introduction { Outcome }
import ../words/remarks
import ../words/small_talk
import ./fact_chip { FactChip }
import ./stalling_line

live part = small_talk.part(game.introduction.listener())

pub view Speech() {
  <div class="speech">
    if game.introduction.spoken is some(release) {
      <p class="bubble blurt">"{release.said.name}!"</p>
      if game.outcome is some(outcome) { <Reactions outcome={outcome}/> }
    } else if game.phase == :waiting {
      <p class="bubble from-listener" key={game.variation}>{@part.asks}</p>
      <p class="bubble thought" key={game.variation}>"I have no idea who this is."</p>
      <p class="bubble from-stranger" key={game.variation}>{small_talk.greeting(game.variation)}</p>
    } else {
      <Stalling/>
    }
    <p class="tag of-listener">{@part.title}</p>
    <p class="tag of-player">"You"</p>
    <p class="tag of-stranger">{game.outcome?.stranger().name else "? ? ?"}</p>
  </div>
}

view Stalling() {
  <p class="bubble compliment" key={stalling_line.text}>{stalling_line.text}</p>
  <div aria-live="polite">
    if game.hints.last() is some(hint) { <Remark hint={hint} key={game.hints.size}/> }
  </div>
}

view Remark(hint: Hint) {
  <div class="bubble remark" class.half-heard={not hint.is_clear()} class.answer={hint.is_answer()}>
    <small>
      match hint {
        :clear(_) => "Heard clearly"
        :half_heard(_) => "Half heard over the music"
        :answer(_) => "Answered clearly"
      }
    </small>
    <p>{remarks.remark(hint, game.variation)}</p>
    <div class="meaning">
      if not hint.is_clear() { "probably " }
      for place, fact in hint.facts() key place {
        if place > 0 { " or " }
        <FactChip fact={fact} is_lit={true}/>
      }
    </div>
  </div>
}

view Reactions(outcome: Outcome) {
  if outcome.release.is_right {
    <p class="bubble from-stranger">{small_talk.thank_you(game.variation)}</p>
    <p class="bubble from-listener">{@part.approves}</p>
  } else {
    <p class="bubble from-stranger">
      {small_talk.correction(outcome.stranger().name, game.variation)}
    </p>
    <p class="bubble from-listener">{@part.winces}</p>
  }
}
