// Several tabs or windows in one browser. The top of playing.tests describes party 2. These tabs
// load a page again on Back, so test/older_pages.mjs has the cases where it's still alive.
import random
import test_tabs { BrowserTab, css, wait }
import ./playing {
  beginning, button_text, evening_key, first_book, flip_click_switch, next_guest, notices,
  open_afresh, open_again, open_topics, place, play_evening, questions_left, result, shown_hints,
  stall_for, standings, waiting_topics, welcome,
}

with test_tabs

fn switch_tabs(from: BrowserTab, to: BrowserTab) {
  from.hide()
  to.show()
}

test "an older tab shows the hold that was left in another, and takes back none of its hints" {
  (first, second) = (open_afresh(), open_again("/?party=2"))
  switch_tabs(second, first)
  first.key_down("space")
  wait(13.5s)
  switch_tabs(first, second)
  expect notices(second) == [welcome] and open_topics(second).is_empty()
  second.click("Job")
  switch_tabs(second, first)
  first.reload()
  for tab in [first, second] {
    expect button_text(tab) == "You were interrupted. Hold to go on “As I was saying…”"
    expect standings(tab) == ["Drew 100%", "Blair ruled out", "Quinn ruled out", "Remy ruled out"]
    expect shown_hints(tab).size == 4 and waiting_topics(tab).is_empty()
  }
}

// Plays four guests in the first tab, and the fifth in a second, which is left at the report.
fn end_in_second_tab(first: BrowserTab) -> BrowserTab {
  play_evening(first, [0, 0, 0, 0])
  first.hide()
  second = open_again("/")
  stall_for(second, 0s)
  second.click("Read the report")
  wait(1s)
  second
}

test "an older tab doesn't reopen an evening that has ended, and the report stays where it is" {
  first = open_afresh()
  second = end_in_second_tab(first)
  switch_tabs(second, first)
  expect place(first) == beginning and standings(first) == first_book and notices(first).is_empty()
  play_evening(first, [1])
  switch_tabs(first, second)
  expect second.texts(css(".score b, .best b")) == ["−260", "−260"]
}

test "once another party has begun, each tab goes on with its own" {
  first = open_afresh()
  first.hide()
  second = open_again("/?party=3")
  stall_for(second, 0s)
  expect result(second) == "Evelyn Crumb! That’s the one! +100 charm"
  next_guest(second)
  switch_tabs(second, first)
  stall_for(first, 13.5s)
  expect result(first) == "Drew Mulberry! That’s the one! +76 charm"
  switch_tabs(first, second)
  expect place(second) == "100 charm, Aunt Prudence, 3 questions left"
}

test "the end of another party's evening doesn't end this one" {
  first = open_afresh()
  play_evening(first, [1])
  first.hide()
  second = open_again("/?party=3")
  play_evening(second, [0, 0, 0, 0, 0])
  switch_tabs(second, first)
  expect place(first) == "−11 charm, Aunt Prudence, 3 questions left"
}

test "after the report, a plain address has a fresh party, which is only kept on returning to it" {
  set_time_limit(120s)
  first = open_afresh()
  (hidden, beside) = (open_again("/"), open_again("/"))
  hidden.hide()
  second = end_in_second_tab(first)
  expect place(beside) == beginning and standings(beside) != first_book
  expect second.stored(:local, evening_key) == `{"ended_party":2}`
  switch_tabs(second, hidden)
  book = hidden.texts(css(".entry"))
  expect place(hidden) == beginning and standings(hidden) != first_book
  hidden.reload()
  expect hidden.texts(css(".entry")) == book
}

test "a window that's in view follows the one that's played in, with one notice" {
  (tab, beside) = (open_afresh(), open_again("/"))
  tab.key_down("space")
  wait(4.5s)
  expect standings(beside) == ["Quinn 38%", "Remy 38%", "Blair 13%", "Drew 13%"]
  beside.click("Dismiss")
  expect notices(beside).is_empty() and button_text(tab) == "Let go to say “Quinn Abara!”"
}

test "a move on a page that never heard the news only brings it up to date" {
  set_time_limit(120s)
  (guests, target) = each((0, css(".hold")), (0, "Job"), (1, "Next guest"), (5, "Read the report"))
  tab = open_afresh()
  for position in 0..guests {
    if position > 0 { next_guest(tab) }
    stall_for(tab, 0s)
  }

  later = `{"party":2,"turns":[{"held":13500,"is_said":true},{"held":0,"is_said":false}]}`
  tab.store(:local, evening_key, later, is_heard: false)
  tab.click(target)
  wait(1s)
  expect place(tab) == "76 charm, Aunt Prudence, 3 questions left"
  expect tab.stored(:local, evening_key) == later and waiting_topics(tab).is_empty()
}

test "a page goes on with its own evening if the browser has lost it, or holds nonsense" {
  tab = open_afresh()
  play_evening(tab, [1])
  unplayable = `{"party":2,"turns":[{"held":32000,"is_said":false}]}`
  tab.store(:local, evening_key, each(none, some("nonsense"), some(unplayable)))
  switch_tabs(tab, tab)
  expect place(tab) == "−11 charm, Aunt Prudence, 3 questions left"
}

test "a page whose evening found no room isn't sent back by an older one" {
  (older, newer) = (open_afresh(), open_again("/"))
  older.hide()
  newer.set_storage_full(true)
  play_evening(newer, [1])
  newer.set_storage_full(false)
  switch_tabs(newer, older)
  older.click("Job")
  switch_tabs(older, newer)
  expect place(newer) == "−11 charm, Aunt Prudence, 3 questions left"
}

test "a tab that's only left open or closed doesn't put back its older place" {
  set_time_limit(120s)
  (idle, busy) = (open_afresh(), open_afresh())
  idle.hide()
  play_evening(busy, [13, 9])
  if each(false, true) { idle.show() }
  idle.close()
  busy.reload()
  expect place(busy) == "162 charm, Your boss, 3 questions left"
}

test "one tab's report doesn't end the evening at another tab's party" {
  set_time_limit(120s)
  first = open_afresh()
  play_evening(first, [0, 0, 0, 0])
  stall_for(first, 0s)
  second = open_again("/?party=3")
  play_evening(second, [0])
  first.click("Read the report")
  second.reload()
  expect place(second).contains("Aunt Prudence")
}

test "two tabs that play at once keep the better of their evenings" {
  (better, worse) = (open_afresh(), open_afresh(address: "/?party=15"))
  for position in 0..5 {
    better.key_down("space")
    worse.key_down("space")
    wait(500ms)
    better.key_up("space")
    wait(1s)
    worse.key_up("space")
    wait(1s)
    for tab in [better, worse] {
      tab.click(if position < 4 { "Next guest" } else { "Read the report" })
    }

    wait(1s)
  }

  expect better.texts(css(".score, .best b")) == ["−260 charm", "−260"]
  expect worse.texts(css(".score, .best b")) == ["−265 charm", "−260"]
}

test "a tab whose party is begun again, after another, joins the new evening" {
  first = open_afresh()
  play_evening(first, [13])
  first.hide()
  second = open_again("/?party=3")
  second.visit("/?party=2")
  switch_tabs(second, first)
  expect place(first) == beginning and standings(first) == first_book and notices(first).is_empty()
}

test "the switch that's turned on in one tab is on in another, with no reload" {
  set_time_limit(120s)
  first = open_afresh()
  first.hide()
  second = open_again("/?party=2")
  flip_click_switch(second)
  switch_tabs(second, first)
  expect button_text(first).starts_with("Click to stall")
  first.click(css(".hold"))
  wait(2s)
  first.click("Hobby")
  wait(3.5s)
  first.click(css(".hold"))
  wait(1s)
  expect result(first) == "Drew Mulberry! That’s the one! +94 charm"
  expect questions_left(first) == "2 questions left"
}

fn showing(tab: BrowserTab) -> List<Text> {
  tab.texts(
    css(
      ".score, .of-listener, .questions-left, .entry, .hints li, .reading, .hold, #verdict, .totals"
    )
  ) + waiting_topics(tab)
}

// Makes the same move in both tabs. It may leave a name hanging in the air, or the space bar down,
// in which case it returns true.
fn play_alike(tabs: [BrowserTab; 2], edit rng: random.Rng) -> Bool {
  if tabs[0].count(css(".golden")) == 1 {
    for tab in tabs { tab.click(css(".golden")) }
    wait(600ms)
    return false
  }

  topic = 1 + rng.below(6)
  for tab in tabs {
    tab.press("{topic}")
    tab.key_down("space")
  }

  wait(500ms * rng.below(12))
  if rng.below(3) == 0 { return true }
  for tab in tabs { tab.key_up("space") }
  if rng.below(3) > 0 { wait(1s) }
  false
}

// The lone tab is in another browser, where no page is ever out of date.
test "wherever the player goes on, it's as if there were one tab, which was reloaded" {
  set_time_limit(120s)
  var rng = random.new(each(0..2)), at = 0, reports = 0
  tabs = [open_afresh(), open_again("/?party=2"), open_again("/?party=2")]
  lone = open_afresh(browser: "lone")

  // The last tab is in a window beside the others, so it's never hidden.
  tabs[1].hide()
  for _ in 0..30 {
    is_held = play_alike([tabs[at], lone], edit rng)
    (left, last_seen) = (tabs[at], showing(tabs[at]))
    left.hide()
    left.show()
    if is_held { left.key_up("space") }
    if at < 2 { left.hide() }
    at = (at + 1 + rng.below(2)) % 3
    if at < 2 { tabs[at].show() }
    lone.reload()
    if is_held { lone.key_up("space") }
    wait(1s)
    expect showing(tabs[at]) == showing(lone)
    if left.count(css(".report")) == 1 {
      reports += 1
      left.show()
      expect showing(left) == last_seen
      left.reload()
    }
  }

  expect reports > 0
}
