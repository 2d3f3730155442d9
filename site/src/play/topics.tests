import test_tabs { BoundingBox, BrowserTab, css, wait }
import ../playing {
  bare_click, is_inside, next_guest, open_afresh, open_topics, play_evening, questions_left, result,
  shown_hints, stall_for, standings, waiting_topics,
}

with test_tabs

const every_topic: List<Text> = ["Job", "Pet", "School", "Hobby"]

test "a question that's chosen before the hold is answered by the first hint, and only then spent" {
  tab = open_afresh()
  tab.click("Hobby")
  expect standings(tab) == ["Blair 25%", "Drew 25%", "Quinn 25%", "Remy 25%"]
  expect tab.texts(css(".topic[aria-pressed=true] > *")) == ["Hobby", "Waiting"]
  tab.key_down("space")
  wait(900ms)
  expect tab.texts(css(".bubble, .lit")) == ["Do tell them how you spend your Sundays!"]
  expect questions_left(tab) == "3 questions left" and shown_hints(tab).is_empty()
  wait(600ms)
  expect tab.texts(css(".remark.answer > *"))
    == ["Answered clearly", "I fish. Would you hold these maggots a moment?", "Fishing"]
  expect tab.texts(css(".hints .answer, .entry .lit")) == ["Answer: Fishing", "Fishing"]
  expect standings(tab) == ["Drew 100%", "Blair ruled out", "Quinn ruled out", "Remy ruled out"]
  expect questions_left(tab) == "2 questions left" and waiting_topics(tab).is_empty()
  tab.key_up("space")
  wait(1s)
  expect result(tab) == "Drew Mulberry! That’s the one! +99 charm"
}

test "a question during the hold takes the next hint's place, and the rest follow" {
  tab = open_afresh()
  tab.key_down("space")
  wait(6s)
  tab.press("2")
  expect standings(tab)[0] == "Quinn 50%" and waiting_topics(tab) == ["Pet"]
  wait(2.8s)
  expect shown_hints(tab).size == 2 and open_topics(tab) == every_topic
  wait(700ms)
  expect standings(tab) == ["Blair 50%", "Drew 50%", "Quinn ruled out", "Remy ruled out"]
  expect open_topics(tab).is_empty()
  expect tab.texts(css(".compliment")) == ["And who’s feeding the beast tonight?"]
  wait(4s)
  expect tab.texts(css(".compliment")) == ["…once met, never forgotten…"]
  expect shown_hints(tab)[2..] == ["Answer: Parrot", "Probably Cat or Parrot"]
  wait(4s)
  expect shown_hints(tab)[4..] == ["Certainly Fishing or Baking"]
  wait(12s)
  expect shown_hints(tab).size == 8 and shown_hints(tab)[7].ends_with("Dentist or Magician")
}

test "a question that's still waiting at the release isn't spent, and doesn't carry over" {
  tab = open_afresh()
  tab.key_down("space")
  wait(2s)
  tab.click("Hobby")
  wait(1.5s)
  tab.key_up("space")
  expect open_topics(tab).is_empty() and waiting_topics(tab).is_empty()
  wait(1s)
  expect result(tab) == "Quinn Abara! Wrong name. −13 charm"
  tab.click("Next guest")
  wait(400ms)
  tab.press("1")
  expect open_topics(tab).is_empty()
  wait(200ms)
  expect open_topics(tab) == every_topic and waiting_topics(tab).is_empty()
  expect questions_left(tab) == "3 questions left"
}

test "another topic changes the question, and the same one takes it back" {
  tab = open_afresh()
  for (topic, waiting) in [("Job", "Job"), ("Pet", "Pet"), ("Pet", "")] {
    tab.click(topic)
    expect waiting_topics(tab).join(" ") == waiting and tab.is_focused(css(".hold"))
  }

  stall_for(tab, 13.5s)
  expect shown_hints(tab)[0] == "Probably Convent or Ballet"
  expect result(tab) == "Drew Mulberry! That’s the one! +76 charm"
  expect questions_left(tab) == "3 questions left"
}

test "a second finger or a bare click chooses, and the hold goes on" {
  set_time_limit(120s)
  is_finger = each(true, false)
  tab = open_afresh()
  tab.resize(390, 800)
  if is_finger { tab.finger_down(css(".hold"), 40, 30) } else { bare_click(tab) }
  wait(2s)
  if is_finger {
    tab.finger_down("School", 20, 15, finger: 2)
    tab.finger_up(finger: 2)
  } else {
    tab.fire_event("School", "click")
  }

  wait(3.5s)
  expect shown_hints(tab)[1] == "Answer: Alpine"
  if is_finger { tab.finger_up() } else { bare_click(tab) }
  wait(1s)
  expect result(tab) == "Drew Mulberry! That’s the one! +94 charm"
}

test "a tap chooses once, and leaves the space bar to the hold button" {
  set_time_limit(120s)
  tab = open_afresh()
  for waiting in ["Pet", "", "Pet"] {
    tab.tap("Pet")
    wait(500ms)
    expect waiting_topics(tab).join(" ") == waiting and tab.is_focused(css(".hold"))
  }

  stall_for(tab, 1.5s)
  expect shown_hints(tab) == ["Answer: Parrot"]
}

test "a topic can be chosen in a pause, which it doesn't end" {
  tab = open_afresh()
  tab.key_down("space")
  wait(2s)
  tab.hide()
  tab.show()
  tab.key_up("space")
  tab.click("School")
  wait(10s)
  expect tab.texts(css(".hold strong")) == ["“As I was saying…”"] and shown_hints(tab).size == 1
  stall_for(tab, 3.5s)
  expect shown_hints(tab)[1] == "Answer: Alpine"
}

test "the keys 1 to 4 choose once, however long they're down, and not with Ctrl" {
  (key, topic) = each(("1", "Job"), ("2", "Pet"), ("3", "School"), ("4", "Hobby"))
  tab = open_afresh()
  tab.key_down(key)
  tab.key_repeat(key)
  tab.key_up(key)
  tab.press("ctrl+{key}")
  expect waiting_topics(tab) == [topic]
}

test "the keys do nothing while the help is open" {
  tab = open_afresh()
  tab.click("How to play")
  tab.press("1")
  tab.click(css("dialog h2"))
  tab.press("2")
  tab.click("Back to the party")
  expect waiting_topics(tab).is_empty()
  tab.press("3")
  expect waiting_topics(tab) == ["School"]
}

test "a topic that has the focus is chosen by the space bar or Enter" {
  tab = open_afresh()
  tab.press_in("Pet", each("space", "enter"))
  expect waiting_topics(tab) == ["Pet"]
  expect tab.texts(css(".hold strong")) == ["“This is my dear friend…”"]
}

test "an evening has three questions, and another evening has three more" {
  tab = open_afresh()
  var results = List<Text>()
  for topic in ["Hobby", "Job", "Job"] {
    tab.click(topic)
    stall_for(tab, 1.5s)
    results.push("{result(tab)}, {questions_left(tab)}")
    next_guest(tab)
  }

  expect results == [
    "Drew Mulberry! That’s the one! +99 charm, 2 questions left",
    "Pip Larkspur! That’s the one! +99 charm, 1 question left",
    "Yuki Hayashi! Wrong name. −51 charm, 0 questions left",
  ]
  for _ in 0..2 {
    for number, topic in every_topic {
      tab.fire_event(topic, "click")
      expect waiting_topics(tab).is_empty()
      tab.press("{number + 1}")
      expect waiting_topics(tab).is_empty() and open_topics(tab).is_empty()
    }

    stall_for(tab, 1.5s)
    expect tab.count(css(".answer")) == 0
    next_guest(tab)
  }

  tab.click("Another evening")
  expect questions_left(tab) == "3 questions left"
}

test "a topic that the remaining cards agree on can't be chosen" {
  set_time_limit(120s)
  tab = open_afresh()
  play_evening(tab, [0, 0, 0, 0])
  tab.key_down("space")
  wait(13.5s)
  tab.press("2")
  tab.point_at("Pet", 20, 15)
  tab.pointer_down()
  tab.pointer_up()
  expect open_topics(tab) == ["Job", "School", "Hobby"] and waiting_topics(tab).is_empty()
  expect tab.is_focused(css(".hold"))
  tab.click("Job")
  wait(4s)
  expect shown_hints(tab)[4] == "Answer: Carpenter"
  tab.key_up("space")
  wait(1s)
  expect result(tab) == "Indigo Boateng! That’s the one! +64 charm"
}

fn check_in_view(tab: BrowserTab, width: Int, height: Int) {
  tab.resize(width, height)
  window = BoundingBox { x: 0.0, y: 0.0, width: F64(width), height: F64(height) }
  parts = tab.bounding_boxes(css(".topic, .questions-left, .hold, .top"))
  expect parts.size == 7 and parts.all(part => is_inside(part, window))
  for i, part in parts { expect not parts[..i].any(other => other.overlaps(part)) }
  expect not tab.overflows_horizontally(css("html, .topics, .topics > *"))
  expect is_inside(tab.bounding_box(css(".remark")), tab.bounding_box(css(".stage")))

  // This fails if something else is at that point.
  card = tab.bounding_box(css(".top"))
  tab.point_at(css(".top"), 40, card.height - 2.0)
}

// These are the smallest phone both ways up, a usual one and a laptop, and then a size on each side
// of every change of layout.
test "at any size, the topics, their count, the hold button and the top card are in view together" {
  set_time_limit(120s)
  tab = open_afresh()
  tab.set_reduced_motion(true)
  tab.set_frame_rate(2)
  play_evening(tab, [0, 0, 0, 0])
  tab.key_down("space")
  wait(2s)
  tab.press("3")
  for (width, height) in [(320, 568), (390, 800), (1280, 800)] { check_in_view(tab, width, height) }
  for width in [568, 672, 863, 864, 1400] {
    for height in [320, 479, 480, 607, 608] { check_in_view(tab, width, height) }
  }
}

test "where the cards show bare icons, each is under its topic's name" {
  set_time_limit(120s)
  tab = open_afresh()
  tab.set_reduced_motion(true)
  for (width, height) in [(320, 568), (568, 320), (390, 800), (932, 430)] {
    tab.resize(width, height)
    expect tab.texts(css(".headings span")) == every_topic
    headings = tab.bounding_boxes(css(".headings span"))
    for i, icon in tab.bounding_boxes(css(".entry .fact svg")) {
      heading = headings[i % 4]
      expect (heading.x + heading.width / 2.0 - icon.x - icon.width / 2.0).abs() < 2.0
    }

    expect not tab.overflows_horizontally(css(".entry .name"))
  }
}
