// The cards, with the likeliest on top.
import ../game
import ../help { NoteToSelf }
import ../rules/cards { Fact, Topic }
import ../rules/introduction { Standing }
import ./fact_chip { FactChip }

pub view AddressBook() {
  <section class="book" aria-label="Your address book">
    <header>
      <h2>"Your address book"</h2>
      <p>
        if game.outcome is some(outcome) {
          "It was {outcome.stranger().name}"
        } else {
          "It’s one of these {game.standings.size}"
        }
      </p>
    </header>
    // Where the facts are bare icons, these head their columns.
    <p class="headings" aria-hidden="true">
      for topic in Topic.all {
        <span class.asked={game.waiting == topic}>{topic.label}</span>
      }
    </p>
    // The cards stay in the book's order and are placed by their rank, so that they can slide.
    <ol style.--cards={game.standings.size}>
      for standing in game.standings key standing.card.name { <Entry standing={standing}/> }
    </ol>
    if game.evening.position == 0 { <NoteToSelf/> }
  </section>
}

view Entry(standing: Standing) {
  Standing { card, rank, percent } = standing

  <li
    class="entry"
    class.top={rank == 0}
    class.revealed={game.outcome?.stranger() == card}
    class.out={percent == 0}
    style.--rank={rank}
    aria-posinset={rank + 1}
    aria-setsize={game.standings.size}
  >
    <span class="bar" style.width="{percent}%"></span>
    <strong class="name">{card.name}</strong>
    <span class="facts">
      for topic in Topic.all {
        <FactChip
          fact={card.fact(topic)}
          is_lit={percent > 0 and was_just_hinted(card.fact(topic))}
        />
      }
    </span>
    <span class="chance">
      if percent == 0 { "Ruled out" } else { "{percent}%" }
    </span>
  </li>
}

fn was_just_hinted(fact: Fact) -> Bool {
  game.hints.last() is some(hint) and hint.facts().has(fact)
}
