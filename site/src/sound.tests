import test_tabs { css, open_tab }
import ./playing { play_evening }

with test_tabs

test "the sound stays off once it's turned off" {
  tab = open_tab("/")
  expect tab.attribute("Sound", "aria-pressed") == "true"
  tab.click("Sound")
  tab.reload()
  expect tab.attribute("Sound", "aria-pressed") == "false"
}

test "a wrong name and a right one play out with the sound on" {
  set_time_limit(120s)
  tab = open_tab("/?party=2")
  tab.set_frame_rate(10)
  play_evening(tab, [1, 9])
  expect tab.texts(css(".score")) == ["75 charm"]
}
