import test_tabs { BoundingBox, BrowserTab, css, wait }
import ../playing { is_inside, open_afresh, stall_for, verdict }

with test_tabs

test "a right name earns 100, less the awkwardness" {
  tab = open_afresh()
  stall_for(tab, 13.5s)
  expect verdict(tab) == ["That’s the one! +76 charm", "You let go after 4 hints, 100% sure."]
  expect tab.texts(css(".score")) == ["76 charm"]
  expect tab.name_of(css(".progress .right")) == "Your flatmate: right"
}

test "a wrong name is corrected, and costs more with each listener" {
  tab = open_afresh()
  stall_for(tab, 5.5s)
  expect verdict(tab) == ["Wrong name. −16 charm", "You let go after 2 hints, 50% sure."]
  expect tab.texts(css(".bubble")) == [
    "Quinn Abara!",
    "It’s Drew Mulberry. You have a key to my house.",
    "This is going in the group chat.",
  ]
  expect tab.texts(css(".revealed .name")) == ["Drew Mulberry"]
  tab.press("space")
  wait(1s)
  expect tab.texts(css(".tag")) == ["Aunt Prudence", "You", "? ? ?"]
  stall_for(tab, 1.5s)
  expect verdict(tab) == ["Wrong name. −31 charm", "You let go after 1 hint, 23% sure."]
  expect tab.texts(css(".score")) == ["−47 charm"]
}

test "a click blurts out the first name, and a double click does no more" {
  tab = open_afresh()
  tab.double_click(css(".hold"))
  expect tab.texts(css(".score, .bubble, .of-stranger, .revealed"))
    == ["0 charm", "Blair Tuppence!", "? ? ?"]
  wait(1s)
  expect verdict(tab) == [
    "Wrong name. −10 charm",
    "You let go before the first hint. Keep holding next time, or see the help.",
  ]
}

test "a key that's held past the last breath doesn't skip the verdict" {
  key = each("space", "enter")
  tab = open_afresh()
  tab.key_down(key)
  wait(34s)
  tab.key_repeat(key)
  tab.key_up(key)
  expect verdict(tab) == ["That’s the one! 0 charm", "You ran out of breath, 100% sure."]
}

test "a stray press as the next guests walk in says nothing" {
  tab = open_afresh()
  stall_for(tab, 2s)
  tab.click("Next guest")
  stall_for(tab, 300ms)
  expect tab.is_visible("Manners, dear. Who is your friend?")
}

test "on a small phone the verdict fits its box, and hides neither the awkwardness nor the hints" {
  set_time_limit(120s)
  (width, height) = each((320, 568), (568, 320))
  tab = open_afresh()
  tab.resize(width, height)
  stall_for(tab, 0s)
  expect verdict(tab)[0] == "Wrong name. −10 charm"
  box = tab.bounding_box(css(".verdict"))
  expect tab.bounding_boxes(css("#verdict > *")).all(words => is_inside(words, box))
  expect not tab.bounding_boxes(css(".hints, .meter")).any(gauge => gauge.overlaps(box))
}

fn check_fit(tab: BrowserTab, window: BoundingBox) {
  box = tab.bounding_box(css(".hold, .verdict"))
  expect is_inside(box, window) and not tab.overflows_horizontally(css("html, .controls *"))
  expect tab.bounding_boxes(css(".hold > *, #verdict > *, .verdict button"))
    .all(part => is_inside(part, box))
  expect tab.bounding_boxes(css(".hints, .meter"))
    .all(gauge => is_inside(gauge, window) and not gauge.overlaps(box))
  expect is_inside(tab.bounding_box(css(".reading b")), tab.bounding_box(css(".reading")))
  expect not tab.overflows_horizontally(css(".hints li"))
}

// These holds bring each kind of verdict, and the last has the longest figure and button.
test "at any size, the button and the verdict hold their words, and the gauges can be read" {
  set_time_limit(120s)
  (width, height) = each((320, 568), (360, 640), (568, 320), (640, 360), (667, 375), (864, 640))
  window = BoundingBox { x: 0.0, y: 0.0, width: F64(width), height: F64(height) }
  tab = open_afresh()
  tab.resize(width, height)
  tab.set_reduced_motion(true)
  tab.set_frame_rate(2)
  for held in [0s, 33s, 0s, 2s, 0s] {
    check_fit(tab, window)
    tab.key_down("space")
    check_fit(tab, window)
    wait(held)
    tab.key_up("space")
    wait(1s)
    check_fit(tab, window)
    tab.press("enter")
    wait(1s)
  }
}
