// An evening's introductions, one after another.
import ./cards { Topic }
import ./deal
import ./introduction { Introduction, Outcome }

// A party's number settles its books, its strangers and their hints.
pub const party_count = 999_999
pub type Party = Int where 1 <= it <= party_count

pub const question_count = 3

pub type Evening {
  pub readonly party: Party,
  pub readonly introductions: List<Introduction>,
  pub readonly position: Int,
}
  claim 0 <= @position < @introductions.size
  // Every earlier introduction has ended, and no later one has begun.
  claim every i in 0..@position { @introductions[i].spoken is not none }
  claim every i in @position + 1..@introductions.size { @introductions[i].is_untouched() }
  // No evening has more than three answers, even once the question that's waiting has its own.
  claim @introductions.count(introduction => introduction.has_answer())
    <= if @introductions[@position].waiting() is none { 3 } else { 2 }
  // Nor was a question left unanswered once all three were spent.
  claim every i in 0..@introductions.size {
    if @introductions[i].question is not none {
      @introductions[..i].count(introduction => introduction.has_answer()) < 3
    }
  }
  // The party's number settles all that the player doesn't.
  claim @introductions.size == 5
  claim every i in 0..5 { @introductions[i].was_dealt(deal.deal_party(@party)[i]) }
  // The dealer gives no answers away, so each one on show was asked for.
  claim every introduction in @introductions { introduction.was_dealt_no_answer() }
  // This covers each method that changes an evening, including any that's added later.
  claim every method { @follows(old self) }

pub fn Evening.new(party: Party) -> Evening {
  claim result.party == party and result.is_untouched()

  introductions = deal.deal_party(party).map(encounter => Introduction(encounter))
  Evening { party, introductions, position: 0 }
}

pub fn Evening.is_untouched(self) -> Bool { @position == 0 and @current().is_untouched() }

pub fn Evening.current(self) -> read Introduction { @introductions[@position] }

pub fn Evening.is_last(self) -> Bool { @position == @introductions.size - 1 }

pub fn Evening.is_finished(self) -> Bool {
  claim result == every introduction in @introductions { introduction.spoken is not none }

  @is_last() and @current().spoken is not none
}

// One for each name that has been said, in order, so none gives away a stranger too soon.
pub fn Evening.outcomes(self) -> List<Outcome> {
  claim never panics
  claim result.size == if @current().spoken is none { @position } else { @position + 1 }
  claim every i in 0..result.size { @introductions[i].outcome() == result[i] }

  ended = if @current().spoken is none { @position } else { @position + 1 }
  @introductions[..ended].map(introduction => introduction.outcome() else panic("it has ended"))
}

pub fn Evening.final_charm(self) -> Int? {
  // An evening that was left partway has no score, so it can't become anyone's best.
  claim (result is none) == any introduction in @introductions { introduction.spoken is none }
  claim if result is some(charm) { charm == @outcomes().sum(outcome => outcome.release.charm) }

  if not @is_finished() { return none }
  @outcomes().sum(outcome => outcome.release.charm)
}

pub fn Evening.seconds_stalled(self) -> Int {
  // It's never too much, and never as much as a second short.
  claim 0 <= @introductions.sum(introduction => introduction.held) - result * 1000 < 1000

  @introductions.sum(introduction => introduction.held) / 1000
}

// A question is only spent when it's answered.
pub fn Evening.questions_left(self) -> Int {
  claim 0 <= result == 3 - @introductions.count(introduction => introduction.has_answer())

  question_count - @introductions.count(introduction => introduction.has_answer())
}

pub fn Evening.can_choose(self, topic: Topic) -> Bool {
  @questions_left() > 0 and @current().can_choose(topic)
}

// It's the same party, it hasn't gone back or skipped anyone, and at most the introduction that was
// under way has changed.
pub spec fn Evening.follows(self, before: Evening) -> Bool {
  @party == before.party
    and before.position <= @position <= before.position + 1
    and @introductions.size == before.introductions.size
    and (every i in 0..@introductions.size { @introductions[i].follows(before.introductions[i]) })
    and every i in 0..@introductions.size {
      i == before.position or @introductions[i] == before.introductions[i]
    }
}

pub fn Evening.stall(edit self, ms: Size) {
  claim @position == old @position and @current().is_stalled((old self).current(), ms)

  @introductions[@position].stall(ms)
}

pub fn Evening.choose(edit self, topic: Topic) {
  claim @position == old @position
  claim if (old self).can_choose(topic) {
    @current().is_chosen((old self).current(), topic)
  } else {
    self == old self
  }

  if @can_choose(topic) { @introductions[@position].choose(topic) }
}

pub fn Evening.release(edit self) {
  claim @position == old @position and @current().is_released((old self).current())
  claim @current().spoken?.said == (old self).current().ranked()[0]

  @introductions[@position].release()
}

// There's no walking away from an introduction until a name has been said.
pub fn Evening.move_on(edit self) {
  claim @introductions == old @introductions
  claim (@position > old @position) == (old @current().spoken is not none and not old @is_last())

  if @current().spoken is not none and not @is_last() { @position += 1 }
}
