// The evening that's being played, and the gestures that move it along.
import ./arrival
import ./invitation
import ./rules/cards { Topic }
import ./rules/evening { Party, party_count }
import ./rules/hints { Hint }
import ./rules/introduction { Outcome }
import ./rules/play { Grip, Play }
import ./saved

pub type Phase = waiting | stalling | interrupted | blurting | right | wrong

// Change this only by its methods, whose claims keep the rules. Don't assign to it.
var play = Play.arrive(saved.bookmark(), invitation.party(), random_party())

// What the browser held of the evening when this page last read or wrote it.
var known = saved.kept()

// The page has caught up with another, and hasn't been played in since.
pub var is_following = false

// While the help's switch is on, these are down on the hold button, and each will be a click.
var presses = Set<Grip>()

pub live evening = @play.evening
pub live is_over = @play.is_over
pub live is_leaving_help = @play.is_leaving_help
pub live grip = @play.grip
pub live is_held_by_click = @grip == :click
pub live introduction = @evening.current()
pub live hints: List<Hint> = @introduction.hints()
pub live standings = @introduction.standings()
pub live top = @introduction.top()

// This picks the wording of each line, so that it differs from one stranger to the next.
pub fn variation_at(position: Int) -> Int { @evening.party + position }

pub live variation = variation_at(@evening.position)

pub live waiting = @introduction.waiting()
pub live open_topics = Topic.all.filter(topic => @play.can_choose(topic))

pub live phase: Phase = match @introduction.spoken {
  some(_) if hush.running => :blurting
  some(release) => if release.is_right { :right } else { :wrong }
  none if @play.offers_name() => :stalling
  none => if @introduction.held > 0 { :interrupted } else { :waiting }
}

// The introductions whose results the room has had time to react to.
pub live outcomes: List<Outcome> = if @phase == :blurting {
  @evening.outcomes()[..@evening.position]
} else {
  @evening.outcomes()
}

pub live outcome: Outcome? = @outcomes.get(@evening.position)
pub live charm = @outcomes.sum(past => past.release.charm)

fn random_party() -> Party { 1 + Random.below(party_count) }

// Returns true if the evening had moved on or ended in another page, and this one now shows that.
fn catch_up() -> Bool {
  kept = saved.kept()
  if not @play.catch_up(@known, kept, invitation.party(), random_party()) { return false }
  @known = kept
  @is_following = true
  @presses.clear()
  hush.stop()
  arrival.greet()
  true
}

// A hidden or frozen page waits until the player is back. Like a reload, it keeps a new evening.
task notice_returning {
  loop {
    await Window.wait_for(["focus", "pageshow", "visibilitychange"])
    if Window.is_visible() and catch_up() { keep_evening() }
  }
}

// This saves nothing, so a window that's only in view never begins another party in the browser.
task follow_other_pages {
  loop {
    await Window.wait_for(["storage"])
    if Window.is_visible() { _ = catch_up() }
  }
}

// A move that was made on a page that's out of date does nothing but bring it up to date.
fn may_play() -> Bool {
  @is_following = catch_up()
  not @is_following
}

pub fn press(by: Grip) {
  if saved.stalls_by_click { @presses.add(by) } else { take_hold(by) }
}

pub fn lift(by: Grip) {
  if @presses.swap_remove(by) { toggle_hold() } else { let_go(by) }
}

pub fn toggle_hold() {
  if @is_held_by_click { let_go(:click) } else { take_hold(:click) }
}

fn take_hold(by: Grip) {
  if may_play() { @play.take_hold(by) }
}

fn let_go(by: Grip) {
  if @grip == by and may_play() and @play.let_go(by) { hush() }
}

pub fn choose(topic: Topic) {
  if may_play() { @play.choose(topic) }
}

// The name hangs in the air for a moment before anyone reacts.
action hush() {
  restart if running

  await sleep(800ms)
}

pub fn move_on() {
  if may_play() and @play.move_on() { change_scene() }
}

// The player may never open the report, so this doesn't wait for it.
task keep_best_score {
  run while @evening.is_finished()

  saved.record_evening(@evening)
}

// Hints and awkwardness only change on a whole second, so a hold needn't be saved at every frame.
// Leaving the page pauses it, which saves the rest.
task keep_place {
  run while not @is_following
  restart on @is_over, @phase, @evening.position, @introduction.question, @introduction.held / 1000

  keep_evening()
}

fn keep_evening() {
  if catch_up() { return }
  if @is_over { saved.end_evening(@evening.party) } else { saved.keep_evening(@evening) }
  @known = saved.kept()
}

pub fn go_home() {
  if may_play() and @play.go_home() { change_scene() }
}

pub fn start_another() {
  if @play.is_changing_scene or not @play.start_another(random_party()) { return }

  // The invitation has been used, so a reload shouldn't go back to that party.
  invitation.drop()
  change_scene()
}

// While the guests walk in or the report arrives, the second half of a double click mustn't blurt
// out a name or throw the report away.
action change_scene() {
  restart if running

  @presses.clear()
  @play.set_changing_scene(true)
  await sleep(500ms)
  @play.set_changing_scene(false)
}

// The second half of a double tap mustn't land on what lay under the help.
pub action leave_help() {
  restart if running

  @play.set_leaving_help(true)
  await sleep(500ms)
  @play.set_leaving_help(false)
}

pub fn interrupt() {
  @presses.clear()
  @play.interrupt()
}

pub fn lose_hold(by: Grip) {
  _ = @presses.swap_remove(by)
  if @play.grip == by { interrupt() }
}

// A key that's let go in another window is never reported.
task notice_leaving {
  loop {
    await Window.wait_for(["blur", "visibilitychange"])
    interrupt()
  }
}

task keep_talking {
  run while @phase == :stalling

  // A browser that freezes for a moment mustn't skip a hint.
  claim before Play.stall(_, ms) { ms <= 500 }

  var last_frame = await Window.next_frame()
  loop {
    now = await Window.next_frame()
    @play.stall((now.round() - last_frame.round()).to_int_clamped(0, 500))
    last_frame = now
    if @introduction.spoken is not none { hush() }
  }
}
