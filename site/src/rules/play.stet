// The evening and the hold on the button. These methods are all that the page can do to them.
import ./bookmark { Bookmark, Kept }
import ./cards { Topic }
import ./deal
import ./evening { Evening, Party }

// What is holding the button down. Only the same finger or key can let it go. A tool that only
// clicks holds it from one click to the next.
pub type Grip = pointer(Int) | key(Text) | click

// For a moment after one of these, a press may be the second half of a double click that was aimed
// at the screen before. In a new scene, guests are walking in or the report is arriving.
pub table Change | settles_in: Duration {
  new_scene      | 500ms
  help_closed    | 500ms
}

pub type Play {
  pub readonly evening: Evening,
  pub readonly grip: Grip?,
  pub readonly is_over: Bool,
  settling: Set<Change>,
}
  // The report only comes once every name has been said.
  claim if @is_over { @evening.is_finished() }
  // These cover any method that's added later, too. Nothing else deals new strangers or leaves the
  // report, and nothing else says a name, passes time, shows a hint or changes a question.
  claim every method except [start_another, catch_up] {
    @evening.follows(old @evening) and (@is_over or not old @is_over)
  }
  claim every method except [start_another, catch_up, let_go, stall, choose] {
    @evening.introductions == old @evening.introductions
  }

pub fn Play.new(party: Party) -> Play {
  claim result.is_fresh(party)

  Play.at(Evening(party))
}

// How the page begins. `chance` is the party to deal if there's no evening to go back to, and no
// invitation.
pub fn Play.arrive(kept: Kept?, invited: Party?, chance: Party) -> Play {
  claim if kept is some(:bookmark(bookmark))
      and (invited is none or invited == bookmark.party)
      and any left: Evening { bookmark.marks(left) } {
    every left: Evening {
      if bookmark.marks(left) { result.evening == left }
    }
  } else {
    result.is_fresh(invited else chance)
  }

  claim result.grip is none and not result.is_over and not result.is_settling(:new_scene)

  // Whatever was kept, coming back has no way to go wrong that a new evening hasn't.
  claim never panics except [deal.deal_party, deal.deal, deal.deal_fact]

  new_party = invited else chance
  if kept is some(latest) and (invited else latest.party()) == latest.party() {
    if Play.take_up(latest, new_party) is some(play) { return play }
  }

  Play(new_party)
}

// Does what a reload would if the evening has moved on or ended in another page, and returns true.
// `last_seen` is what the browser held when this page last looked, and none if it didn't keep the
// evening.
pub fn Play.catch_up(
  edit self,
  last_seen: Kept?,
  kept: Kept?,
  invited: Party?,
  chance: Party,
) -> Bool {
  spec party = old @evening.party
  claim result
    == (not old @is_over and last_seen is not none and kept != last_seen and match kept {
      some(:bookmark(bookmark)) => bookmark.party == party
        and any latest: Evening { bookmark.marks(latest) }
      some(:ending(ending)) => ending.ended_party == party
      none => false
    })

  claim if result { @grip is none and not @is_over } else { self == old self }
  claim if result and kept is some(:ending(_)) { @is_fresh(invited else chance) }
  claim if result and kept is some(:bookmark(bookmark)) {
    every latest: Evening {
      if bookmark.marks(latest) { @evening == latest }
    }
  }

  // Only an invitation to some other party would make a reload go differently.
  claim if result and (invited is none or invited == party) {
    self == Play.arrive(kept, invited, chance)
  }

  if @is_over or last_seen is none or kept == last_seen { return false }
  latest = kept else return false
  if latest.party() != @evening.party { return false }
  self = Play.take_up(latest, invited else chance) else return false
  true
}

// What comes of what was kept, whether the page is loading or catching up. A bookmark brings its
// evening back, unless no way of playing leads to it, and after an ending a new one begins.
fn Play.take_up(kept: Kept, new_party: Party) -> Play? {
  match kept {
    :bookmark(bookmark) => Play.at(try bookmark.replay())
    :ending(_) => Play(new_party)
  }
}

fn Play.at(take evening: Evening) -> Play {
  Play { evening, grip: none, is_over: false, settling: Set() }
}

spec fn Play.is_fresh(self, party: Party) -> Bool {
  @evening.party == party and @evening.is_untouched() and @grip is none and not @is_over
}

pub fn Play.is_settling(self, change: Change) -> Bool { @settling.has(change) }

pub fn Play.set_settling(edit self, change: Change, is_settling: Bool) {
  claim self == Play { ..old self, settling: @settling }
  claim every any_change: Change {
    @is_settling(any_change)
      == if any_change == change { is_settling } else { (old self).is_settling(any_change) }
  }

  if is_settling { @settling.add(change) } else { _ = @settling.swap_remove(change) }
}

// Whether this may be the second half of a double click. No key aims at what lay under the help.
fn Play.is_too_soon(self, by: Grip) -> Bool {
  @is_settling(:new_scene) or (@is_settling(:help_closed) and by is not :key(_))
}

// Whether the button shows the top name, and promises to say it.
pub fn Play.offers_name(self) -> Bool {
  @grip is some(by) and @evening.current().spoken is none and not @is_too_soon(by)
}

pub fn Play.take_hold(edit self, by: Grip) {
  // A press can outlast the guests' walk, but a click is over at once.
  claim if by == :click
      and ((old self).is_settling(:new_scene) or (old self).is_settling(:help_closed)) {
    self == old self
  } else {
    self == Play { ..old self, grip: old @grip else by }
  }

  if by == :click and @is_too_soon(by) { return }
  if @grip is none { @grip = by }
}

// Returns true if this says a name.
pub fn Play.let_go(edit self, by: Grip) -> Bool {
  spec before = (old @evening).current()
  claim result
    == (old @grip == by
      and before.spoken is none
      and not (old self).is_settling(:new_scene)
      and (by is :key(_) or not (old self).is_settling(:help_closed)))

  // The button never promises a name and then says none, and never says one without a promise.
  claim if old @grip == by { result == (old self).offers_name() }
  claim if result { @evening.current().is_released(before) } else { @evening == old @evening }
  claim @evening.position == old @evening.position and @is_over == old @is_over
  claim @grip == if old @grip == by { none } else { old @grip }

  if @grip != by { return false }
  @grip = none
  if @is_too_soon(by) or @evening.current().spoken is not none { return false }
  @evening.release()
  true
}

pub fn Play.can_choose(self, topic: Topic) -> Bool {
  claim result
    == (not @is_settling(:new_scene)
      and @evening.questions_left() > 0
      and @evening.current().can_choose(topic))

  not @is_settling(:new_scene) and @evening.can_choose(topic)
}

// Asks about the topic, or takes the question back if it's the one that's waiting.
pub fn Play.choose(edit self, topic: Topic) {
  spec before = (old @evening).current()
  claim if (old self).can_choose(topic) {
    @evening.current().is_chosen(before, topic)
  } else {
    self == old self
  }

  // It never starts, ends or pauses a hold, moves a card or spends a question.
  claim self == Play { ..old self, evening: @evening }
    and @evening.position == old @evening.position
  claim @offers_name() == (old self).offers_name()
  claim @evening.current().ranked() == before.ranked()
  claim @evening.questions_left() == (old @evening).questions_left()

  if @can_choose(topic) { @evening.choose(topic) }
}

// The player didn't choose to let go, so no name is said, and the introduction waits for them.
pub fn Play.interrupt(edit self) {
  claim self == Play { ..old self, grip: none }

  @grip = none
}

// Time only passes while the button is held.
pub fn Play.stall(edit self, ms: Size) {
  claim if old @grip is none {
    self == old self
  } else {
    @evening.current().is_stalled((old @evening).current(), ms)
  }

  claim @evening.position == old @evening.position
    and @is_over == old @is_over
    and @grip == old @grip

  if @grip is not none { @evening.stall(ms) }
}

// Returns false if the name is still to be said, or there's nobody left to introduce.
pub fn Play.move_on(edit self) -> Bool {
  claim result == ((old @evening).current().spoken is not none and not (old @evening).is_last())
  claim if result {
    @evening.position == old @evening.position + 1 and @grip is none and not @is_over
  } else {
    self == old self
  }

  if @evening.current().spoken is none or @evening.is_last() { return false }
  @evening.move_on()
  @grip = none
  true
}

// Returns false if there's still a name to be said.
pub fn Play.go_home(edit self) -> Bool {
  claim result == (old @evening).is_finished()
  claim self == Play { ..old self, is_over: result }

  @is_over = @evening.is_finished()
  @is_over
}

// Returns false unless the last evening's report has been reached, and has settled.
pub fn Play.start_another(edit self, party: Party) -> Bool {
  claim result == (old @is_over and not (old self).is_settling(:new_scene))
  claim if result { @is_fresh(party) } else { self == old self }

  if not @is_over or @is_settling(:new_scene) { return false }
  self = Play(party)
  true
}
