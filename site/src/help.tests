import test_tabs { css, role, wait }
import ./playing { arrive, stall_for, verdict }

with test_tabs

test "opening the help pauses an introduction, and the space bar takes it up again" {
  tab = arrive()
  tab.key_down("space")
  wait(2s)
  tab.click("How to play")
  tab.key_up("space")
  wait(40s)
  expect tab.is_visible(role(:dialog))
  tab.click("Back to the party")
  stall_for(tab, 3.7s)
  expect not tab.is_visible(role(:dialog))
  expect verdict(tab) == ["Wrong name. −16 charm", "You let go after 2 hints, 50% sure."]
}

test "the space bar opens the help when its button has the focus" {
  tab = arrive()
  tab.press_in("How to play", "space")
  expect tab.is_visible(role(:dialog))
}

test "the note to self is only in the first book" {
  tab = arrive()
  expect tab.is_visible("Note to self")
  stall_for(tab, 1s)
  tab.click("Next guest")
  expect not tab.is_visible("Note to self")
}
