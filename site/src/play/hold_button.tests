import test_tabs { BrowserTab, css, wait }
import ../hands { Hand }
import ../playing {
  bare_click, button_text, click_switch, flip_click_switch, open_afresh, play_evening, result,
  stall_for, standings, verdict,
}

with test_tabs

test "a mouse keeps holding when it slides off the button" {
  tab = open_afresh()
  tab.hover(css(".hold"))
  tab.pointer_down()
  tab.point_at(css("h1"), 5, 5)
  wait(2s)
  expect button_text(tab) == "Let go to say “Quinn Abara!”"
  tab.pointer_up()
  expect button_text(tab) == "You said “Quinn Abara!”"
}

test "a key that repeats is one long hold" {
  key = each("space", "enter")
  tab = open_afresh()
  tab.key_down(key)
  wait(1s)
  tab.key_repeat(key)
  wait(1s)
  tab.key_up(key)
  expect button_text(tab) == "You said “Quinn Abara!”"
}

test "a key that's pressed on any other control passes no time, and says no name" {
  set_time_limit(120s)
  key = each("space", "enter")
  tab = open_afresh()

  // A toast's button outlasts the report, so every control is there.
  play_evening(tab, [0, 0, 0, 0, 0])
  tab.click("Challenge a friend")
  tab.click("Another evening")
  wait(600ms)
  var tried = List<Text>()
  for _ in 0..10 {
    tab.press("tab")
    if tab.count(css(":focus:not(.hold)")) == 0 { continue }
    tried.push(tab.name_of(css(":focus")))
    tab.key_down(key)
    wait(300ms)
    tab.key_up(key)
    tab.press("escape")
    expect tab.texts(css(".hold strong")) == ["“This is my dear friend…”"]
  }

  expect ["Sound", "How to play", "Dismiss", "Job", "Hobby"].all(name => tried.has(name))
}

test "the space bar still holds after a click elsewhere" {
  tab = open_afresh()
  tab.click(each(css("h1"), css(".top"), "Sound"))
  tab.key_down("space")
  expect button_text(tab) == "Let go to say “Blair Tuppence!”"
}

test "only the key that took hold can let go" {
  tab = open_afresh()
  tab.key_down("space")
  tab.click(css(".hold"))
  tab.press("enter")
  tab.press("a")
  wait(2s)
  expect button_text(tab) == "Let go to say “Quinn Abara!”"
}

test "a second finger doesn't let go for the first" {
  tab = open_afresh()
  tab.finger_down(css(".hold"), 40, 30)
  tab.finger_down(css(".hold"), 90, 30, finger: 2)
  tab.finger_up(finger: 2)
  wait(2s)
  tab.finger_up()
  expect button_text(tab) == "You said “Quinn Abara!”"
}

test "a right click says nothing" {
  tab = open_afresh()
  tab.right_click(css(".hold"))
  expect tab.texts(css(".hold strong")) == ["“This is my dear friend…”"]
}

test "a touch that's interrupted says nothing, and the next goes on from there" {
  tab = open_afresh()
  tab.finger_down(css(".hold"), 40, 30)
  wait(3s)
  tab.cancel_touch()
  wait(20s)
  expect tab.texts(css(".hold strong")) == ["“As I was saying…”"]
  expect standings(tab)[0] == "Quinn 38%"
  tab.finger_down(css(".hold"), 40, 30)
  wait(3s)
  expect standings(tab)[0] == "Quinn 50%"
}

test "leaving the tab with a key down pauses the introduction" {
  tab = open_afresh()
  tab.key_down("space")
  wait(3s)
  tab.hide()
  wait(1m)
  tab.show()
  wait(20s)
  tab.key_up("space")
  expect tab.texts(css(".hold strong")) == ["“As I was saying…”"]
  expect standings(tab)[0] == "Quinn 38%"
}

// Presses the space bar 0.2 s after the first "Next guest".
fn press_as_guests_walk_in() -> BrowserTab {
  tab = open_afresh()
  stall_for(tab, 500ms)
  tab.click("Next guest")
  wait(200ms)
  tab.key_down("space")
  tab
}

test "a tap while guests walk in offers no name, and says none" {
  tab = press_as_guests_walk_in()
  expect tab.texts(css(".hold:not(.held) strong")) == ["“This is my dear friend…”"]
  wait(100ms)
  tab.key_up("space")
  wait(2s)
  expect tab.texts(css(".hold:not(.held) strong")) == ["“This is my dear friend…”"]
}

test "a press that outlasts the guests' walk becomes a hold" {
  tab = press_as_guests_walk_in()
  wait(310ms)
  expect button_text(tab) == "Let go to say “Ade Okafor!”"
  tab.key_up("space")
  expect button_text(tab) == "You said “Ade Okafor!”"
}

test "one bare click holds, and the next lets go" {
  tab = open_afresh()
  bare_click(tab)
  wait(5.5s)
  expect button_text(tab) == "Click again to say “Quinn Abara!”"
  tab.press("space")
  expect button_text(tab) == "Click again to say “Quinn Abara!”"
  wait(8s)
  bare_click(tab)
  expect button_text(tab) == "You said “Drew Mulberry!”"
  wait(1s)
  expect verdict(tab)[0] == "That’s the one! +76 charm"
}

test "no ordinary press, nor the click after it, ends a click's hold or takes one up" {
  set_time_limit(120s)
  way = each("mouse", "finger", "space", "enter")
  tab = open_afresh()
  stall_for(tab, 0s)
  tab.click("Next guest")
  for expected in ["“This is my dear friend…”", "“Ade Okafor!”"] {
    match way {
      "mouse" => tab.click(css(".hold"))
      "finger" => tab.tap(css(".hold"))
      else => tab.press(way)
    }

    wait(600ms)
    expect tab.texts(css(".hold strong, .blurt")) == [expected]
    bare_click(tab)
  }

  expect button_text(tab) == "You said “Ade Okafor!”"
}

test "a press that was interrupted doesn't go on as a click's hold" {
  set_time_limit(120s)
  tab = open_afresh()
  tab.hover(css(".hold"))
  tab.pointer_down()
  wait(2s)
  tab.hide()
  tab.show()
  tab.pointer_up()
  expect tab.texts(css(".hold strong")) == ["“As I was saying…”"]
}

test "a bare click doesn't end a key's hold" {
  tab = open_afresh()
  tab.key_down("space")
  for _ in 0..2 {
    bare_click(tab)
    expect button_text(tab) == "Let go to say “Blair Tuppence!”"
  }
}

test "a bare click does nothing while guests walk in" {
  tab = open_afresh()
  stall_for(tab, 0s)
  tab.click("Next guest")
  wait(400ms)
  bare_click(tab)
  wait(2s)
  expect tab.texts(css(".hold strong")) == ["“This is my dear friend…”"]
}

test "a click's hold ends with the last breath, and doesn't carry over to the next guest" {
  tab = open_afresh()
  bare_click(tab)
  wait(34s)
  expect verdict(tab) == ["That’s the one! 0 charm", "You ran out of breath, 100% sure."]
  tab.fire_event("Next guest", "click")
  wait(2s)
  bare_click(tab)
  expect button_text(tab) == "Click again to say “Ade Okafor!”"
}

// Each hold ends close to a hint or a second's tick, where a frame's difference would show.
test "the same holds bring the same names and charm by mouse, finger, key or click, with the switch on or off" {
  set_time_limit(120s)
  (hand, is_on) = (each(Hand.all), each(false, true))
  tab = open_afresh()
  if is_on { flip_click_switch(tab) }
  var results = List<Text>()
  for held in [13.15s, 950ms] {
    hand.press(tab)
    if is_on { hand.lift(tab) }
    wait(held)
    if is_on or hand == :tool { hand.press(tab) }
    hand.lift(tab)
    wait(1s)
    results.append(tab.texts(css(".blurt, .score")))
    tab.click("Next guest")
    wait(1s)
  }

  expect results == ["76 charm", "Drew Mulberry!", "46 charm", "Ade Okafor!"]
}

// `open_afresh` leaves only what an earlier version of the page could have kept.
test "the switch is off at first, and is kept with the sound" {
  tab = open_afresh()
  for is_on in [false, true, false] {
    tab.reload()
    tab.click("How to play")
    expect tab.is_checked(click_switch) == is_on
    tab.click(click_switch)
    expect tab.attribute("Sound", "aria-pressed") == "false"
  }
}

test "with the switch on, a press of any length is one click, which counts as it's released" {
  set_time_limit(120s)
  hand = each(Hand.mouse, Hand.finger, Hand.space_bar)
  tab = open_afresh()
  flip_click_switch(tab)
  hand.press(tab)
  wait(3s)
  expect button_text(tab) == "Click to stall, here or on the space bar “This is my dear friend…”"
  hand.lift(tab)
  wait(11.5s)
  hand.press(tab)
  wait(2s)
  expect button_text(tab) == "Click again to say “Drew Mulberry!”"
  hand.lift(tab)
  wait(1s)
  expect result(tab) == "Drew Mulberry! That’s the one! +76 charm"
}

test "with the switch on, a press that's interrupted is no click" {
  set_time_limit(120s)
  hand = each(Hand.mouse, Hand.finger, Hand.space_bar)
  tab = open_afresh()
  flip_click_switch(tab)
  bare_click(tab)
  wait(2s)
  hand.press(tab)
  tab.hide()
  tab.show()
  hand.lift(tab)
  expect button_text(tab) == "You were interrupted. Click to go on “As I was saying…”"
}

test "with the switch on, nothing is a click while guests walk in, nor is the key that called them" {
  set_time_limit(120s)
  hand = each(Hand.all)
  tab = open_afresh()
  flip_click_switch(tab)
  for _ in 0..2 { tab.press("space") }
  wait(1s)
  expect verdict(tab)[1] == "You let go before the first hint. Keep holding next time."
  tab.key_down("enter")
  hand.press(tab)
  hand.lift(tab)
  wait(1s)
  tab.key_up("enter")
  expect tab.texts(css(".hold strong")) == ["“This is my dear friend…”"]
}

test "a hold that's paused to turn the switch on goes on by clicks" {
  set_time_limit(120s)
  tab = open_afresh()
  tab.key_down("space")
  wait(5.5s)
  flip_click_switch(tab)
  tab.key_up("space")
  expect tab.texts(css(".hold small")) == ["You were interrupted. Click to go on"]
  tab.click(css(".hold"))
  wait(8s)
  tab.click(css(".hold"))
  wait(1s)
  expect result(tab) == "Drew Mulberry! That’s the one! +76 charm"
}

test "a click's hold that's paused to turn the switch off goes on by holding" {
  set_time_limit(120s)
  tab = open_afresh()
  flip_click_switch(tab)
  tab.click(css(".hold"))
  wait(5.5s)
  flip_click_switch(tab)
  expect tab.texts(css(".hold small")) == ["You were interrupted. Hold to go on"]
  stall_for(tab, 8s)
  expect result(tab) == "Drew Mulberry! That’s the one! +76 charm"
}
