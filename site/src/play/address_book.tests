import test_tabs { becomes_true, css }
import ../playing { button_text, open_afresh }

with test_tabs

test "a card is drawn at the top of the book from the moment that letting go would say it" {
  set_time_limit(120s)
  tab = open_afresh()
  tab.resize(1280, 800)
  first_place = tab.bounding_box(css(".top"))
  tab.key_down("space")
  expect becomes_true(2s, () => button_text(tab) == "Let go to say “Quinn Abara!”")
  expect tab.bounding_box(css(".entry", showing: "Quinn Abara")) == first_place
}

test "at every hint, the name on the button is in first place, and no card covers it" {
  set_time_limit(120s)
  (width, height) = each((360, 700), (1280, 640))
  tab = open_afresh()
  tab.resize(width, height)
  first_place = tab.bounding_box(css(".top"))
  tab.key_down("space")
  for hints in 1..=8 {
    expect becomes_true(5s, () => tab.count(css(".to-come")) == 8 - hints)
    name = tab.texts(css(".hold strong"))[0].replace("“", "").replace("!”", "")
    card = css(".entry", showing: name)
    expect tab.bounding_box(card) == first_place

    // This fails if something else is at that point.
    tab.point_at(card, 40, first_place.height / 2.0)
  }
}
