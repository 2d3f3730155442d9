// One introduction, from the first press to the name.
import ./cards { Card, Topic }
import ./encounter { Encounter, Release }
import ./hints { Hint }
import ./listeners { Listener }
import ./question { Question, status_at }
import ./ranking
import ./timing { Held, breath_ms }

// `without_answer` is the encounter as it was dealt. `with_answer` is the one that's played, whose
// script has the answer to any question in it, even before that's due. Both are private, so the
// page can't see the stranger's card or a hint that's still to come until `outcome` gives them out.
pub type Introduction {
  without_answer: Encounter,
  pub readonly question: Question?,
  with_answer: Encounter,
  pub readonly held: Held,
  pub readonly spoken: Release?,
}
  claim @with_answer == @without_answer.asking(@question)
  claim if @question is some(question) { question.hints_before <= timing.hints_by(@held) }
  claim if @spoken is some(release) { release.held == @held and @with_answer.gives(release) }
  // However a name came out, by letting go or for lack of breath, it's the one that's on top.
  claim if @spoken is some(release) {
    release.said == ranking.ranked(@with_answer.book, @with_answer.hints_at(@held))[0]
  }
  // Nobody outlasts their breath, or asks what would have told them nothing.
  claim if @held == breath_ms { @spoken is not none }
  claim if @question is some(question) { @without_answer.is_telling(question) }
  // This covers each method that changes an introduction, including any that's added later.
  claim every method { @follows(old self) }

// Only an introduction that has ended can make one, so the report can't be given a release that
// belongs to some other encounter.
pub type Outcome {
  pub readonly without_answer: Encounter,
  pub readonly question: Question?,
  pub readonly with_answer: Encounter,
  pub readonly release: Release,
}
  claim @with_answer == @without_answer.asking(@question) and @with_answer.gives(@release)
  claim if @question is some(question) { question.hints_before <= timing.hints_by(@release.held) }

pub fn Outcome.listener(self) -> Listener { @with_answer.listener }

pub fn Outcome.stranger(self) -> read Card { @with_answer.stranger }

pub fn Outcome.answered(self) -> Question? {
  if status_at(@question, @release.held) is :answered(question) { question } else { none }
}

// The topic that was still waiting for its answer when the name was said.
pub fn Outcome.waiting(self) -> Topic? {
  if status_at(@question, @release.held) is :waiting(topic) { topic } else { none }
}

pub fn Introduction.new(encounter: Encounter) -> Introduction {
  claim result.without_answer == encounter
  claim result.with_answer == encounter and result.hints().is_empty() and result.is_untouched()

  Introduction {
    without_answer: encounter,
    question: none,
    with_answer: encounter,
    held: 0,
    spoken: none,
  }
}

pub fn Introduction.is_untouched(self) -> Bool {
  @held == 0 and @spoken is none and @question is none
}

pub spec fn Introduction.was_dealt_no_answer(self) -> Bool { @without_answer.has_no_answer() }

pub spec fn Introduction.was_dealt(self, encounter: Encounter) -> Bool {
  @without_answer == encounter
}

pub spec fn Introduction.has_same_deal(self, other: Introduction) -> Bool {
  @without_answer == other.without_answer
}

pub fn Introduction.listener(self) -> Listener { @with_answer.listener }

pub fn Introduction.book(self) -> [Card] { @with_answer.book }

// The hints that have been shown so far.
pub fn Introduction.hints(self) -> [Hint] {
  claim result.is_prefix_of(@with_answer.script) and result.size == timing.hints_by(@held)

  @with_answer.hints_at(@held)
}

pub fn Introduction.ranked(self) -> List<Card> {
  claim is_permutation(result, @with_answer.book)
  claim every later in 0..result.size {
    every earlier in 0..later { ranking.outranks(result[earlier], result[later], @hints()) }
  }

  ranking.ranked(@book(), @hints())
}

// The name that letting go would say.
pub fn Introduction.top(self) -> Card {
  claim result == @ranked()[0] and not @is_ruled_out(result)
  claim every card in @book() { card == result or ranking.outranks(result, card, @hints()) }

  ranking.top(@book(), @hints())
}

// Where the address book draws a card, with 0 at the top, and the chance that it shows there.
pub data Standing { card: Card, rank: Int, percent: Int }

// There's one for each card, in the book's own order.
pub fn Introduction.standings(self) -> List<Standing> {
  claim result.size == @book().size
  claim every i in 0..result.size {
    Standing { card, rank, percent } = result[i]
    card == @book()[i]
      and @ranked().get(rank) == card
      and (rank == 0) == (card == @top())
      and percent == ranking.percent(card, @book(), @hints())
  }

  ranked = @ranked()
  var standings = List<Standing>()
  for card in @book() {
    rank = ranked.find(card) else panic("every card is ranked")
    standings.push(Standing { card, rank, percent: ranking.percent(card, @book(), @hints()) })
  }

  standings
}

pub fn Introduction.is_ruled_out(self, card: Card) -> Bool {
  claim result == any hint in @hints() { hint.is_clear() and not hint.is_on(card) }

  ranking.is_ruled_out(card, @hints())
}

pub fn Introduction.has_answer(self) -> Bool { status_at(@question, @held) is :answered(_) }

// The topic that the next hint will answer.
pub fn Introduction.waiting(self) -> Topic? {
  claim if result is some(topic) {
    @with_answer.script.get(@hints().size) == :answer(@without_answer.stranger.fact(topic))
  }

  if @spoken is none and status_at(@question, @held) is :waiting(topic) { topic } else { none }
}

pub fn Introduction.can_choose(self, topic: Topic) -> Bool {
  claim result
    == (@spoken is none and not @has_answer() and @hints().size < 8 and any card in @book() {
      any other in @book() {
        not @is_ruled_out(card)
          and not @is_ruled_out(other)
          and card.fact(topic) != other.fact(topic)
      }
    })

  if @spoken is not none or @has_answer() or @hints().size == timing.hint_count { return false }
  likeliest = @top().fact(topic)
  @book().any(card => not @is_ruled_out(card) and card.fact(topic) != likeliest)
}

pub fn Introduction.outcome(self) -> Outcome? {
  claim result?.release == @spoken
  claim if result is some(outcome) { (outcome.answered() is not none) == @has_answer() }
  claim if result is some(outcome) {
    outcome.with_answer == @with_answer
      and outcome.without_answer == @without_answer
      and outcome.question == @question
  }

  Outcome {
    without_answer: @without_answer,
    question: @question,
    with_answer: @with_answer,
    release: try @spoken,
  }
}

// What every step has to keep: the stranger and the hints that were dealt are the same, no time,
// hint or answer is taken back, a name that was ruled out still is, and a name that was said stays
// said.
pub spec fn Introduction.follows(self, before: Introduction) -> Bool {
  @without_answer == before.without_answer
    and @with_answer.stranger == before.with_answer.stranger
    and (@question == before.question or (before.spoken is none and not before.has_answer()))
    and @held >= before.held
    and before.hints().is_prefix_of(@hints())
    and (before.spoken is none or @spoken == before.spoken)
    and every card: Card {
      if before.is_ruled_out(card) { @is_ruled_out(card) }
    }
}

// Time passes until a name is said, and only running out of breath says one.
pub spec fn Introduction.is_stalled(self, before: Introduction, ms: Int) -> Bool {
  if before.spoken is not none { return self == before }
  @question == before.question
    and @held == min(before.held + ms, breath_ms)
    and (@spoken is none) == (@held < breath_ms)
}

// No time passes, and the name that was on top has been said.
pub spec fn Introduction.is_released(self, before: Introduction) -> Bool {
  if before.spoken is not none { return self == before }
  @question == before.question
    and @held == before.held
    and @spoken is some(release)
    and release.said == before.top()
}

// The topic is now waiting, or was waiting and has been taken back. Nothing else that shows has
// changed.
pub spec fn Introduction.is_chosen(self, before: Introduction, topic: Topic) -> Bool {
  @waiting() == (if before.waiting() == topic { none } else { some(topic) })
    and not @has_answer()
    and @held == before.held
    and @spoken is none
    and @book() == before.book()
    and @hints() == before.hints()
}

pub fn Introduction.choose(edit self, topic: Topic) {
  claim if (old self).can_choose(topic) { @is_chosen(old self, topic) } else { self == old self }

  if not @can_choose(topic) { return }
  question: Question? = if @waiting() == topic {
    none
  } else {
    Question { topic, hints_before: @hints().size }
  }

  @with_answer = @without_answer.asking(question)
  @question = question
}

// Keeps talking for this many milliseconds. When the breath runs out, the name comes out by itself.
pub fn Introduction.stall(edit self, ms: Size) {
  claim @is_stalled(old self, ms)

  if @spoken is not none { return }
  @held = min(@held + ms, breath_ms)
  if @held == breath_ms { @spoken = @with_answer.release_at(@held) }
}

pub fn Introduction.release(edit self) {
  claim @is_released(old self)
  claim @spoken is some(release) and release.said == (old self).ranked()[0]

  @spoken = @with_answer.release_at(@held)
}

// Two introductions that have shown the same things rank the names alike, whoever the strangers
// are and whatever they'd have said next.
pub proof fn only_shown_hints_count(one: Introduction, other: Introduction) {
  claim if one.book() == other.book() and one.hints() == other.hints() {
    one.ranked() == other.ranked()
  }
}

// An answer only shows once it's due, in its own place, and it's the stranger's fact on the topic.
// So an introduction never has two.
pub proof fn answers_are_true_and_on_time(introduction: Introduction, place: Int) {
  require introduction.was_dealt_no_answer(), 0 <= place < introduction.hints().size

  spec hint = introduction.hints()[place]
  claim hint.is_answer() == (introduction.question?.hints_before == place)
  claim if hint is :answer(fact) {
    introduction.has_answer()
      and introduction.question?.topic == fact.topic
      and introduction.without_answer.stranger.has(fact)
  }
}

// Until a question is answered, and if none is, the hints, the name and the charm are those of the
// deal.
pub proof fn unanswered_questions_change_nothing(introduction: Introduction) {
  require not introduction.has_answer()
  claim introduction.hints() == introduction.without_answer.hints_at(introduction.held)
  claim if introduction.spoken is some(release) {
    release == introduction.without_answer.release_at(introduction.held)
  }
}
