// The evening that's being played, and the gestures that move it along.
import router
import ./rules/cards { Card }
import ./rules/evening { Evening, Party, party_count }
import ./rules/hints { Hint }
import ./rules/introduction { Outcome }
import ./saved
import ./words/compliments

// What is holding the button down. Only the same finger or key can let it go.
pub type Grip = pointer(Int) | key(Text)

pub type Phase = waiting | stalling | interrupted | blurting | right | wrong

pub var evening = Evening(invited_party() else random_party())
pub var is_over = false
var grip: Grip? = none

pub live introduction = @evening.current()
pub live book: List<Card> = @introduction.book()
pub live hints: List<Hint> = @introduction.hints()
pub live ranked = @introduction.ranked()

// This picks the wording of each line, so that it differs from one stranger to the next.
pub fn variation_at(position: Int) -> Int { @evening.party + position }

pub live variation = variation_at(@evening.position)
pub live compliment = compliments.compliment(@introduction.held, @variation)

pub live phase: Phase = match @introduction.spoken {
  some(_) if hush.running => :blurting
  some(release) => if release.is_right { :right } else { :wrong }
  none if @grip is not none => :stalling
  none => if @introduction.held > 0 { :interrupted } else { :waiting }
}

// The introductions whose results the room has had time to react to.
pub live outcomes: List<Outcome> = if @phase == :blurting {
  @evening.outcomes()[..@evening.position]
} else {
  @evening.outcomes()
}

pub live outcome: Outcome? = @outcomes.get(@evening.position)
pub live charm = @outcomes.sum(past => past.release.charm)

fn invited_party() -> Party? { Party.of(try (try router.query("party")).to_int()) }

fn random_party() -> Party { 1 + Random.below(party_count) }

pub fn take_hold(by: Grip) {
  if @grip is none { @grip = by }
}

pub fn let_go(by: Grip) {
  if @grip != by { return }
  @grip = none
  if @introduction.spoken is none and not walk_in.running { blurt() }
}

fn blurt() {
  @evening.release()
  hush()
}

// The name hangs in the air for a moment before anyone reacts.
action hush() {
  restart if running

  await sleep(800ms)
}

pub fn move_on() {
  @evening.move_on()
  walk_in()
}

pub fn go_home() {
  saved.record_evening(@charm)
  @is_over = true
}

pub fn start_another() {
  // The invitation has been used, so a reload shouldn't go back to that party.
  if invited_party() is not none { router.replace("/") }
  @evening = Evening(random_party())
  @is_over = false
  walk_in()
}

// Nothing is said while the guests walk in, or a double click on "Next guest" would blurt
// out a name.
action walk_in() {
  restart if running

  @grip = none
  await sleep(500ms)
}

// The player didn't choose to let go, so no name is said, and the introduction waits for them.
pub fn interrupt() { @grip = none }

pub fn lose_hold(by: Grip) {
  if @grip == by { interrupt() }
}

// A key that's let go in another window is never reported.
task notice_leaving {
  loop {
    await Window.wait_for(["blur", "visibilitychange"])
    interrupt()
  }
}

task keep_talking {
  run while @phase == :stalling and not walk_in.running

  var last_frame = await Window.next_frame()
  loop {
    now = await Window.next_frame()

    // A browser that freezes for a moment mustn't skip a hint.
    @evening.stall((now.round() - last_frame.round()).to_int_clamped(0, 500))
    last_frame = now
    if @introduction.spoken is not none { hush() }
  }
}
