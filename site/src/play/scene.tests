import test_tabs { css, wait }
import ../playing { open_afresh }

test "the player sweats as the wait grows, and everyone cheers up at the right name"
    with test_tabs {
  tab = open_afresh()
  expect tab.count(css(".mood-pleasant")) == 3 and tab.count(css(".drop")) == 0
  tab.key_down("space")
  wait(20s)
  expect tab.count(css(".player .mood-frantic, .listener .mood-stony")) == 2
  expect tab.count(css(".drop")) == 4
  tab.key_up("space")
  wait(1s)
  expect tab.count(css(".mood-delighted")) == 3
}
