// Helpers for the page's tests, most of which go to party 2. Its first book is:
//
//     Blair Tuppence   magician   parrot     naval     knitting
//     Drew Mulberry    magician   parrot     alpine    fishing     (the stranger)
//     Quinn Abara      dentist    tortoise   convent   knitting
//     Remy Toussaint   dentist    cat        convent   gardening
//
// Three hints are half heard: convent or ballet at 1 s, parrot or tortoise at 5 s, and cat or
// parrot at 9 s. The fourth, at 13 s, is clear: fishing or baking.
import test_tabs { BoundingBox, BrowserTab, css, open_blank_tab, open_tab, wait }

pub const evening_key = "dear-friend-evening"

// The sound is off, since the simulated browser has none, and Chromium is much slower.
const muted = `{"is_muted":true}`

// Opens a tab in a browser that has kept these settings, and no evening.
pub fn open_afresh(
  address: Str = "/?party=2",
  browser: Str = "tab",
  settings: Str = muted,
  frame_rate: Int = 10,
) -> BrowserTab {
  tab = open_blank_tab(browser: browser)
  tab.store(:local, "dear-friend", settings)
  tab.store(:local, evening_key, none)
  tab.visit(address)
  tab.set_frame_rate(frame_rate)
  tab
}

// Opens one more tab, which finds whatever the browser has kept.
pub fn open_again(address: Str) -> BrowserTab {
  tab = open_tab(address)
  tab.set_frame_rate(10)
  tab
}

// What a browser holds for an evening with these turns.
pub fn bookmark_text(turns: [Str], party: Int = 2) -> Text {
  "\{\"party\":{party},\"turns\":[{turns.join(",")}]}"
}

// The turn of a guest whose name was said at once.
pub const tapped = `{"held":0,"is_said":true}`

// Who's listening, the charm and the questions that are left.
pub fn place(tab: BrowserTab) -> Text {
  tab.texts(css(".of-listener, .score, .questions-left")).join(", ")
}

pub fn notices(tab: BrowserTab) -> List<Text> { tab.texts(css(".toast span")) }

pub const welcome = "You slip back in. Nobody noticed."
pub const beginning = "0 charm, Your flatmate, 3 questions left"
pub const first_book: List<Text> = ["Blair 25%", "Drew 25%", "Quinn 25%", "Remy 25%"]

// The address book from top to bottom, as in "Drew 25%".
pub fn standings(tab: BrowserTab) -> List<Text> {
  List.filled_by(tab.count(css(".entry")), rank => {
    entry = ".entry[aria-posinset='{rank + 1}']"
    name = tab.texts(css("{entry} .name"))[0]
    "{name.cut(' ').0} {tab.texts(css("{entry} .chance"))[0].lower_ascii()}"
  })
}

pub fn button_text(tab: BrowserTab) -> Text { tab.texts(css(".hold > *")).join(" ") }

// A click with no press before it, as some tools send.
pub fn bare_click(tab: BrowserTab) { tab.fire_event(css(".hold"), "click") }

pub const click_switch = "Click to stall, click again to say"

pub fn flip_click_switch(tab: BrowserTab) {
  tab.click("How to play")
  tab.click(click_switch)
  tab.click("Back to the party")
  wait(1s)
}

// Holds the button for this long, lets go, and waits for the room to react.
pub fn stall_for(tab: BrowserTab, time: Duration) {
  tab.key_down("space")
  wait(time)
  tab.key_up("space")
  wait(1s)
}

// The same, but chooses a topic on the way.
pub fn stall_asking(tab: BrowserTab, topic: Str, chosen_at: Duration, held: Duration) {
  tab.key_down("space")
  wait(chosen_at)
  tab.click(topic)
  wait(held - chosen_at)
  tab.key_up("space")
  wait(1s)
}

// The name that was said, and what it brought.
pub fn result(tab: BrowserTab) -> Text { "{tab.texts(css(".blurt"))[0]} {verdict(tab)[0]}" }

pub fn questions_left(tab: BrowserTab) -> Text { tab.texts(css(".questions-left"))[0] }

pub fn waiting_topics(tab: BrowserTab) -> List<Text> {
  tab.texts(css(".topic[aria-pressed=true] strong"))
}

pub fn open_topics(tab: BrowserTab) -> List<Text> {
  tab.texts(css(".topic:not([aria-disabled=true]) strong"))
}

// Each is like "Probably Cat or Parrot".
pub fn shown_hints(tab: BrowserTab) -> List<Text> { tab.texts(css(".hints li:not(.to-come)")) }

pub fn next_guest(tab: BrowserTab) {
  tab.click(css(".verdict button"))
  wait(1s)
}

pub fn verdict(tab: BrowserTab) -> List<Text> { tab.texts(css("#verdict > *")) }

// Plays a whole evening, holding for this many seconds and a half each time, and opens the report.
pub fn play_evening(tab: BrowserTab, seconds: [Int]) {
  for position, held in seconds {
    stall_for(tab, 1s * held + 500ms)
    tab.click(if position < 4 { "Next guest" } else { "Read the report" })
    wait(1s)
  }
}

pub fn is_inside(part: BoundingBox, whole: BoundingBox) -> Bool {
  whole.x <= part.x
    and whole.y <= part.y
    and part.x + part.width <= whole.x + whole.width
    and part.y + part.height <= whole.y + whole.height
}
