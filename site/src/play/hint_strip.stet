// Every hint so far, and a slot that fills up as the next one nears.
import ../game
import ../rules/timing { HintCount }
import ./fact_chip { FactChip }

pub view HintStrip() {
  <ol class="hints" aria-label="Hints so far">
    for i, hint in game.hints key i {
      <li
        class={if hint.is_clear() { "clear" } else { "half-heard" }}
        class.answer={hint.is_answer()}
      >
        <span class="sr-only">
          match hint {
            :clear(_) => "Certainly "
            :half_heard(_) => "Probably "
            :answer(_) => "Answer: "
          }
        </span>
        for place, fact in hint.facts() key place {
          if place > 0 { <span class="sr-only">" or "</span> }
          <FactChip fact={fact}/>
        }
      </li>
    }
    for number in game.hints.size + 1..=timing.hint_count {
      <li class="to-come" aria-hidden="true" style.--filled="{nearness(number)}%">
        "Hint {number}"
      </li>
    }
  </ol>
}

// How much of the wait between this hint and the one before has gone by, in percent.
fn nearness(number: HintCount) -> Int {
  (from, to) = (timing.time_of(number - 1), timing.time_of(number))
  max(game.introduction.held - from, 0) * 100 / (to - from)
}
