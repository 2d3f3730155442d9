import test_tabs { css, wait }
import ../hands { Hand }
import ../playing {
  button_text, next_guest, open_afresh, result, shown_hints, stall_for, waiting_topics,
}

with test_tabs

test "passing over a topic chooses nothing, resting on one chooses it, and lifting there lets go" {
  set_time_limit(120s)
  (hand, width) = each((Hand.mouse, 1280), (Hand.finger, 390))
  tab = open_afresh()
  tab.resize(width, 800)
  hand.press(tab)
  wait(2s)
  hand.slide(tab, "Job")
  wait(300ms)
  hand.slide(tab, "School")
  wait(350ms)
  expect waiting_topics(tab).is_empty() and tab.texts(css(".rested-on strong")) == ["School"]
  wait(100ms)
  expect waiting_topics(tab) == ["School"]
  wait(2750ms)
  expect shown_hints(tab)[1] == "Answer: Alpine"
  hand.lift(tab)
  wait(1s)
  expect result(tab) == "Drew Mulberry! That’s the one! +94 charm"
}

test "a rest chooses once, until the pointer slides off and comes back" {
  set_time_limit(120s)
  hand = each(Hand.mouse, Hand.finger)
  tab = open_afresh()
  hand.press(tab)
  wait(1.2s)
  for x in [20.0, 60.0, 100.0] {
    hand.slide(tab, "Pet", x: x)
    wait(500ms)
    expect waiting_topics(tab) == ["Pet"]
  }

  hand.slide(tab, css(".hold"))
  hand.slide(tab, "Pet")
  wait(500ms)
  expect waiting_topics(tab).is_empty()
}

test "a slow pass chooses nothing, and a trembling rest does" {
  set_time_limit(120s)
  tab = open_afresh()
  tab.resize(1280, 800)
  Hand.mouse.press(tab)
  wait(1.2s)
  for x in 5..140 by 10 {
    tab.point_at("Job", F64(x), 15)
    wait(100ms)
    expect waiting_topics(tab).is_empty()
  }

  for x in [20.0, 25.0, 18.0, 24.0, 21.0] {
    tab.point_at("Pet", x, 15)
    wait(90ms)
  }

  expect waiting_topics(tab) == ["Pet"]
}

test "a pointer that isn't holding chooses nothing by resting" {
  set_time_limit(120s)
  tab = open_afresh()
  Hand.mouse.press(tab)
  wait(1.2s)
  Hand.mouse.slide(tab, "Job")
  tab.hide()
  tab.show()
  wait(600ms)
  tab.key_down("space")
  Hand.mouse.slide(tab, "Pet")
  wait(600ms)
  tab.pointer_up()
  tab.hover("School")
  wait(600ms)
  expect waiting_topics(tab).is_empty() and button_text(tab) == "Let go to say “Quinn Abara!”"
}

test "a rest that's cut short by letting go chooses nothing for the next guest" {
  set_time_limit(120s)
  hand = each(Hand.mouse, Hand.finger)
  tab = open_afresh()
  hand.press(tab)
  hand.slide(tab, "Job")
  wait(200ms)
  hand.lift(tab)
  wait(1s)
  next_guest(tab)
  hand.press(tab)
  wait(800ms)
  expect waiting_topics(tab).is_empty() and button_text(tab) == "Let go to say “Ade Okafor!”"
}

test "a rest that began as guests walked in counts from when they're in" {
  set_time_limit(120s)
  tab = open_afresh()
  stall_for(tab, 0s)
  tab.click("Next guest")
  Hand.mouse.press(tab)
  Hand.mouse.slide(tab, "Job")
  wait(850ms)
  expect waiting_topics(tab).is_empty()
  wait(100ms)
  expect waiting_topics(tab) == ["Job"]
}
