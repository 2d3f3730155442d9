// The notices that greet a player as the page loads, or catches up with another.
import widgets/toasts
import ./game
import ./invitation

const notice_time = 5s

task greet_on_loading { greet() }

pub fn greet() {
  if keep_quiet.running { return }
  is_smudged = invitation.is_smudged()
  if not game.evening.is_untouched() {
    // Only the newest notice shows, so this has to outlast the smudged one.
    duration = if is_smudged { notice_time * 2 } else { notice_time }
    toasts.show("You slip back in. Nobody noticed.", duration: duration)
    keep_quiet()
  }

  if is_smudged {
    toasts.show("That invitation is too smudged to read.", kind: :warning)
  }
}

// Nobody is greeted while this runs. A window beside the one that's being played in catches up
// every second, and would otherwise pile up its notices.
action keep_quiet() {
  skip if running

  await sleep(notice_time)
}
