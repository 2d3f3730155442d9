// A closer look at each introduction.
import widgets/tabs
import ../game
import ../rules/cards { Topic }
import ../rules/encounter { Release }
import ../rules/hindsight { Review, Wait }
import ../rules/introduction { Outcome }
import ../rules/timing
import ../words/figures
import ../words/remarks
import ../words/small_talk
import ./chart { Chart }

pub view Replays() {
  var chosen = 0

  <section class="replays">
    <h3>"Relive it at three in the morning"</h3>
    <tabs.Tabs
      id="replay"
      aria-label="Introductions"
      items={List.filled_by(game.outcomes.size, position => Int(position))}
      selected={@chosen}
      on.select={@chosen = value}
    >
      view label(position) {
        {small_talk.part(game.outcomes[position].listener()).title}
      }
    </tabs.Tabs>
    <tabs.Panel id="replay">
      <Replay outcome={game.outcomes[@chosen]} variation={game.variation_at(@chosen)}/>
    </tabs.Panel>
  </section>
}

view Replay(outcome: Outcome, variation: Int) {
  <div class="replay">
    <figure>
      <Chart outcome={outcome}/>
      <figcaption>
        <span class="actual">"{outcome.stranger().name}, who it was"</span>
        if not outcome.release.is_right {
          <span class="mistaken">"{outcome.release.said.name}, who you said"</span>
        }
      </figcaption>
    </figure>
    <div class="account">
      <div class="yours"><h4>"You let go"</h4><p>{summary(outcome.release)}</p></div>
      <div class="next">
        <h4>"The next hint"</h4>
        if hindsight.one_more_hint(outcome) is some(wait) {
          <NextHint wait={wait} variation={variation}/>
        } else {
          <p>"There wasn’t one. They had told you everything."</p>
        }
      </div>
      if hindsight.expected_gain(outcome) is some(gain) {
        <div><h4>"Luck aside"</h4><p>{judgment(gain)}</p></div>
      }
    </div>
    if hindsight.review_question(outcome) is some(review) { <YourQuestion review={review}/> }
    <details>
      <summary>"The name behind each bar"</summary>
      <ol start="0">
        for hints, release in hindsight.every_release(outcome) key hints {
          <li>{summary(release)}</li>
        }
      </ol>
    </details>
  </div>
}

view NextHint(wait: Wait, variation: Int) {
  <blockquote>{remarks.remark(wait.hint, variation)}</blockquote>
  <p>
    match wait.hint {
      :clear(_) => "Heard clearly: "
      :half_heard(_) => "Half heard: probably "
      :answer(_) => "The answer to your question: "
    }
    "{wait.hint.facts().map(fact => fact.label).join(" or ")}."
  </p>
  <p>{summary(wait.release)}</p>
}

view YourQuestion(review: Review) {
  Review { answer, without, percents } = review

  <div class="question">
    <div>
      <h4>"Your question"</h4>
      <p>"You asked about their {answer.topic.name}, and the answer was {answer.label}."</p>
      <p>"Without it you’d have said {without.said.name}, for {figures.signed(without.charm)}."</p>
    </div>
    <div>
      <p>"On what you knew then, each topic’s chance of putting the right name on top:"</p>
      <dl>
        for topic in Topic.all {
          <div class.asked={topic == answer.topic}>
            <dt>{topic.label}</dt><dd>"{percents[Int(topic)]}%"</dd>
          </div>
        }
      </dl>
    </div>
  </div>
}

fn summary(release: Release) -> Text {
  moment = "At {release.held / 1000} s, with awkwardness {timing.awkwardness(release.held)}"
  result = if release.is_right { "Right" } else { "Wrong" }
  "{moment}: {release.said.name}, {release.percent}% likely. {result}, for {figures.signed(release.charm)}."
}

fn judgment(gain: Int) -> Text {
  if gain == 0 {
    return "On what you knew, waiting for one more hint was a toss-up."
  }

  effect = if gain > 0 { "gained" } else { "cost" }
  "On what you knew, waiting for one more hint would have {effect} {gain.abs()} charm on average."
}
