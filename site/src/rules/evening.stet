// An evening's introductions, one after another.
import ./deal
import ./introduction { Introduction, Outcome }

// A party's number settles its books, its strangers and their hints.
pub const party_count = 999_999
pub type Party = Int where 1 <= it <= party_count

pub type Evening {
  pub readonly party: Party,
  pub readonly introductions: List<Introduction>,
  pub readonly position: Int,
}
  claim 0 <= @position < @introductions.size

pub fn Evening.new(party: Party) -> Evening {
  introductions = deal.deal_party(party).map(encounter => Introduction(encounter))
  Evening { party, introductions, position: 0 }
}

pub fn Evening.current(self) -> read Introduction { @introductions[@position] }

pub fn Evening.is_last(self) -> Bool { @position == @introductions.size - 1 }

pub fn Evening.outcomes(self) -> List<Outcome> {
  @introductions.filter_map(introduction => introduction.outcome())
}

spec fn Evening.follows(self, before: Evening) -> Bool {
  @introductions.size == before.introductions.size
    and every i in 0..@introductions.size { @introductions[i].follows(before.introductions[i]) }
}

pub fn Evening.stall(edit self, ms: Size) {
  claim @follows(old self)

  @introductions[@position].stall(ms)
}

pub fn Evening.release(edit self) {
  claim @follows(old self)
  claim @current().spoken?.said == (old self).current().ranked()[0]

  @introductions[@position].release()
}

// There's no walking away from an introduction until a name has been said.
pub fn Evening.move_on(edit self) {
  claim @follows(old self)
  claim (@position > old @position) == (old @current().spoken is not none and not old @is_last())

  if @current().spoken is not none and not @is_last() { @position += 1 }
}
