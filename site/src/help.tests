import test_tabs { BoundingBox, BrowserTab, css, role, wait }
import ./playing {
  bare_click, button_text, click_switch, is_inside, open_afresh, play_evening, result, stall_for,
  standings, verdict,
}

with test_tabs

test "opening the help pauses an introduction, and the space bar takes it up again" {
  tab = open_afresh()
  tab.key_down("space")
  wait(2s)
  tab.click("How to play")
  tab.key_up("space")
  wait(40s)
  expect tab.is_visible(role(:dialog))
  tab.click("Back to the party")
  stall_for(tab, 3.7s)
  expect not tab.is_visible(role(:dialog))
  expect verdict(tab) == ["Wrong name. −16 charm", "You let go after 2 hints, 50% sure."]
}

test "opening the help pauses a click's hold, and another click takes it up again" {
  tab = open_afresh()
  bare_click(tab)
  wait(3s)
  tab.fire_event("How to play", "click")
  wait(40s)
  expect tab.has_text(role(:dialog), "If you can’t hold, as with voice control")
  tab.click("Back to the party")
  bare_click(tab)
  wait(500ms)
  expect tab.texts(css(".hold strong")) == ["“As I was saying…”"]
  bare_click(tab)
  wait(1.8s)
  expect button_text(tab) == "Click again to say “Quinn Abara!”"
  expect standings(tab)[0] == "Quinn 38%"
  wait(600ms)
  expect standings(tab)[0] == "Quinn 50%"
}

test "the space bar opens the help when its button has the focus" {
  tab = open_afresh()
  tab.press_in("How to play", "space")
  expect tab.is_visible(role(:dialog))
}

test "the note to self is only in the first book" {
  tab = open_afresh()
  expect tab.is_visible("Note to self")
  stall_for(tab, 1s)
  tab.click("Next guest")
  expect not tab.is_visible("Note to self")
}

test "the help and the note to self teach asking" {
  tab = open_afresh()
  expect tab.has_text(css(".note"), "Ask about a topic that the cards differ on.")
  tab.click("How to play")
  expect tab.has_text(role(:dialog), "You have 3 questions an evening, one to a guest")
  expect tab.has_text(role(:dialog), "press 1 to 4")
}

test "the help says that the evening is kept" {
  tab = open_afresh()
  tab.click("How to play")
  expect tab.has_text(
    role(:dialog),
    "come back later in this browser, your evening is still there.",
  )
}

test "on the smallest phones, the note to self is in view and clear of the topics" {
  set_time_limit(120s)
  (width, height) = each((320, 568), (568, 320))
  tab = open_afresh()
  tab.resize(width, height)
  (note, topics) = (tab.bounding_box(css(".note")), tab.bounding_box(css(".topics")))
  expect note.y + note.height <= F64(height) and not note.overlaps(topics)
}

test "the help fits a phone's width, and a laptop without scrolling" {
  set_time_limit(120s)
  tab = open_afresh()
  tab.set_reduced_motion(true)
  tab.resize(1280, 720)
  tab.click("How to play")
  expect is_inside(tab.bounding_box("Back to the party"), tab.bounding_box(role(:dialog)))
  tab.resize(320, 568)
  window = BoundingBox { x: 0.0, y: 0.0, width: 320.0, height: 568.0 }
  expect is_inside(tab.bounding_box(role(:dialog)), window)
}

// The middle of a box, measured from the page's corner.
fn middle(tab: BrowserTab, box: BoundingBox) -> (F64, F64) {
  page = tab.bounding_box(css(".page"))
  (box.x + box.width / 2.0 - page.x, box.y + box.height / 2.0 - page.y)
}

// Taps the middle of a box, whatever is there.
fn tap_at(tab: BrowserTab, box: BoundingBox) {
  (x, y) = middle(tab, box)
  tab.finger_down(css(".page"), x, y)
  tab.finger_up()
}

test "a double tap on “Back to the party” says no name, and a tap a second later does" {
  set_time_limit(120s)
  (held, later) = each(
    (0s, "Blair Tuppence! Wrong name. −10 charm"),
    (13.5s, "Drew Mulberry! That’s the one! +76 charm"),
  )
  tab = open_afresh()
  tab.resize(390, 664)
  tab.set_reduced_motion(true)
  tab.key_down("space")
  wait(held)
  tab.click("How to play")
  tab.key_up("space")
  before = tab.texts(css(".hold, .topic, .blurt"))
  tab.focus("Back to the party")
  button = tab.bounding_box("Back to the party")
  tab.tap("Back to the party")
  wait(200ms)
  tap_at(tab, button)
  wait(1s)
  expect not tab.is_visible(role(:dialog)) and tab.texts(css(".hold, .topic, .blurt")) == before
  tap_at(tab, button)
  wait(1s)
  expect result(tab) == later
}

fn close_help(tab: BrowserTab, way: Str) {
  tab.press_in("How to play", "enter")
  match way {
    "button" => tab.click("Back to the party")
    "escape" => tab.press("escape")
    else => {
      tab.point_at(role(:dialog), -20, 20)
      tab.pointer_down()
      tab.pointer_up()
    }
  }

  expect not tab.is_visible(role(:dialog))
}

fn state(tab: BrowserTab) -> List<Text> {
  [tab.screen(), tab.stored(:local, "dear-friend") else "", tab.name_of(css(":focus"))]
}

// What lies under the help depends on the window, so this tries every control on each screen.
test "for half a second after the help closes, no click or tap does anything" {
  set_time_limit(120s)
  (screen, way) = each(("party", "button"), ("verdict", "outside"), ("report", "escape"))
  tab = open_afresh()
  tab.resize(1280, 1400)
  tab.set_reduced_motion(true)
  if screen == "verdict" { stall_for(tab, 0s) }
  if screen == "report" { play_evening(tab, [0, 0, 0, 0, 0]) }
  for control in tab.bounding_boxes(css("button, summary")) {
    close_help(tab, way)
    before = state(tab)
    tap_at(tab, control)
    wait(480ms)
    expect state(tab) == before
    (x, y) = middle(tab, control)
    tab.point_at(css(".page"), x, y)
    tab.pointer_down()
    tab.pointer_up()
    wait(200ms)
    expect state(tab) == before
  }
}

test "a press that outlasts the half second after the help becomes a hold" {
  set_time_limit(120s)
  is_switch_on = each(false, true)
  tab = open_afresh()
  tab.click("How to play")
  if is_switch_on { tab.click(click_switch) }
  tab.click("Back to the party")
  wait(200ms)
  tab.finger_down(css(".hold"), 40, 30)
  wait(290ms)
  expect tab.texts(css(".hold:not(.held) strong")) == ["“This is my dear friend…”"]
  wait(20ms)
  if is_switch_on { tab.finger_up() }
  wait(13.5s)
  if is_switch_on { tab.tap(css(".hold")) } else { tab.finger_up() }
  wait(1s)
  expect result(tab) == "Drew Mulberry! That’s the one! +76 charm"
}

test "a key doesn't wait for the half second after the help" {
  tab = open_afresh()
  tab.click("How to play")
  tab.press("escape")
  wait(200ms)
  stall_for(tab, 0s)
  expect result(tab) == "Blair Tuppence! Wrong name. −10 charm"
}

test "with the switch on, a key is a click, and does wait for the half second after the help" {
  tab = open_afresh()
  tab.click("How to play")
  tab.click(click_switch)
  tab.press("escape")
  wait(200ms)
  tab.press("space")
  wait(1s)
  expect button_text(tab) == "Click to stall, here or on the space bar “This is my dear friend…”"
  tab.press("space")
  expect button_text(tab) == "Click again to say “Blair Tuppence!”"
}
