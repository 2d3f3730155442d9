import test_tabs { becomes_true, css }
import ../playing { arrive, button_text }

with test_tabs

test "a card is drawn at the top of the book from the moment that letting go would say it" {
  set_time_limit(120s)
  tab = arrive()
  tab.resize(1280, 800)
  first_place = tab.bounding_box(css(".top"))
  tab.key_down("space")
  expect becomes_true(2s, () => button_text(tab) == "Let go to say “Quinn Abara!”")
  expect tab.bounding_box(css(".entry", showing: "Quinn Abara")) == first_place
}
