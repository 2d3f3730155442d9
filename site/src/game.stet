// The one `Play`, what the page shows of it, and all that changes it: the player's moves, the clock
// and catching up with another page.
import ./arrival
import ./invitation
import ./keeping { Role }
import ./play/presses
import ./rules/cards { Topic }
import ./rules/evening { Party, party_count }
import ./rules/hints { Hint }
import ./rules/introduction { Outcome }
import ./rules/play { Change, Grip, Play }
import ./saved

// Change this only by its methods, whose claims keep the rules. Don't assign to it.
var play = Play.arrive(keeping.last_seen, invitation.party(), random_party())

fn random_party() -> Party { 1 + Random.below(party_count) }

// What the page shows.

pub type Phase = waiting | stalling | interrupted | blurting | right | wrong

pub live evening = @play.evening
pub live is_over = @play.is_over
pub live is_leaving_help = @play.is_settling(:help_closed)
pub live grip = @play.grip
pub live is_held_by_click = @grip == :click
pub live introduction = @evening.current()
pub live hints: List<Hint> = @introduction.hints()
pub live standings = @introduction.standings()
pub live top = @introduction.top()

// This picks the wording of each line, so that it differs from one stranger to the next.
pub fn variation_at(position: Int) -> Int { @evening.party + position }

pub live variation = variation_at(@evening.position)

pub live waiting = @introduction.waiting()
pub live open_topics = Topic.all.filter(topic => @play.can_choose(topic))

pub live phase: Phase = match @introduction.spoken {
  some(_) if hush.running => :blurting
  some(release) => if release.is_right { :right } else { :wrong }
  none if @play.offers_name() => :stalling
  none => if @introduction.held > 0 { :interrupted } else { :waiting }
}

// The introductions whose results the room has had time to react to.
pub live outcomes: List<Outcome> = if @phase == :blurting {
  @evening.outcomes()[..@evening.position]
} else {
  @evening.outcomes()
}

pub live outcome: Outcome? = @outcomes.get(@evening.position)
pub live charm = @outcomes.sum(past => past.release.charm)

// Catching up.

// Replaces the evening if it has moved on or ended in another page, and returns true if so.
pub fn catch_up() -> Bool {
  kept = saved.kept()
  if not @play.catch_up(keeping.last_seen, kept, invitation.party(), random_party()) {
    return false
  }

  keeping.follow(kept)
  presses.forget_pending_clicks()
  hush.stop()
  arrival.greet()
  true
}

// Each move at the party starts with this, and is dropped if the page was out of date.
fn catch_up_or_lead() -> Role {
  if catch_up() { return :following }
  keeping.lead()
  :leading
}

// The player's moves.

pub fn take_hold(by: Grip) {
  if catch_up_or_lead() == :leading { @play.take_hold(by) }
}

pub fn let_go(by: Grip) {
  if @grip == by and catch_up_or_lead() == :leading and @play.let_go(by) { hush() }
}

pub fn choose(topic: Topic) {
  if catch_up_or_lead() == :leading { @play.choose(topic) }
}

pub fn move_on() {
  if catch_up_or_lead() == :leading and @play.move_on() { change_scene() }
}

pub fn go_home() {
  if catch_up_or_lead() == :leading and @play.go_home() { change_scene() }
}

pub fn start_another() {
  if not @play.start_another(random_party()) { return }

  // The invitation has been used, so a reload shouldn't go back to that party.
  invitation.drop()
  change_scene()
}

fn change_scene() {
  presses.forget_pending_clicks()
  settle(:new_scene)
}

pub fn leave_help() { settle(:help_closed) }

pub fn interrupt() {
  presses.forget_pending_clicks()
  @play.interrupt()
}

// A key that's let go in another window is never reported.
task notice_leaving {
  loop {
    await Window.wait_for(["blur", "visibilitychange"])
    interrupt()
  }
}

// The clock.

// A frame counts for no more than this, so a browser that freezes for a moment skips no hint.
const longest_frame_ms = 500

task keep_talking {
  run while @phase == :stalling

  // Time passes by at most half a second at once.
  claim before Play.stall(_, ms) { ms <= 500 }

  var last_frame = await Window.next_frame()
  loop {
    now = await Window.next_frame()
    @play.stall((now.round() - last_frame.round()).to_int_clamped(0, longest_frame_ms))
    last_frame = now
    if @introduction.spoken is not none { hush() }
  }
}

// The name hangs in the air for a moment before anyone reacts.
action hush() {
  restart if running

  await sleep(800ms)
}

// The rules say what has to wait until a change has settled. This only keeps the time.
action settle(change: Change) {
  restart if running for change

  @play.set_settling(change, true)
  await sleep(change.settles_in)
  @play.set_settling(change, false)
}
