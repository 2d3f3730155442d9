// When the player's place and best score are saved, and when this page looks to see whether another
// has moved the evening on. saved.stet does the reading and writing.
import ./game
import ./rules/bookmark { Kept }
import ./saved

// What the browser held of the evening when this page last loaded, caught up or saved.
pub var last_seen = saved.kept()

// A page follows from when it catches up with another until the player makes a move in it. Only a
// page that leads keeps its place as it changes, or makes a sound.
pub type Role = leading | following

pub var role = Role.leading

pub fn lead() { @role = :leading }

pub fn follow(kept: Kept?) {
  @last_seen = kept
  @role = :following
}

// A hidden or frozen page waits until the player is back. Like a reload, it keeps a new evening.
task notice_returning {
  loop {
    await Window.wait_for(["focus", "pageshow", "visibilitychange"])
    if Window.is_visible() and game.catch_up() { save_place() }
  }
}

// This saves nothing, so a window that's only in view never begins another party in the browser.
task follow_other_pages {
  loop {
    await Window.wait_for(["storage"])
    if Window.is_visible() { _ = game.catch_up() }
  }
}

// The player may never open the report, so this doesn't wait for it.
task keep_best_score {
  run while game.evening.is_finished()

  saved.record_evening(game.evening)
}

// Hints and awkwardness only change on a whole second, so a hold needn't be saved at every frame.
// Leaving the page pauses it, which saves the rest.
task keep_place {
  run while @role == :leading
  restart on game.is_over, game.phase, game.evening.position
  restart on game.introduction.question, game.introduction.held / 1000

  save_place()
}

// The place is a bookmark, or the evening's end once the report is open. It never overwrites news
// from another page.
fn save_place() {
  if game.catch_up() { return }
  if game.is_over {
    saved.end_evening(game.evening.party)
  } else {
    saved.keep_evening(game.evening)
  }

  @last_seen = saved.kept()
}
