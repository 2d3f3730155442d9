import test_tabs { css, open_tab, wait }
import ./playing { arrive, button_text, standings }

with test_tabs

test "nothing happens until the button is held" {
  tab = arrive()
  wait(10s)
  expect standings(tab) == ["Blair 25%", "Drew 25%", "Quinn 25%", "Remy 25%"]
  expect tab.texts(css(".top .fact")) == ["Magician", "Parrot", "Naval", "Knitting"]
}

test "cards rise and fall with each hint, and letting go says the top one" {
  tab = arrive()
  tab.key_down("space")
  wait(2s)
  expect standings(tab) == ["Quinn 38%", "Remy 38%", "Blair 13%", "Drew 13%"]
  wait(4s)
  expect standings(tab) == ["Quinn 50%", "Blair 17%", "Drew 17%", "Remy 17%"]
  expect tab.texts(css(".entry .lit")) == ["Parrot", "Parrot", "Tortoise"]
  expect button_text(tab) == "Let go to say “Quinn Abara!”"
  wait(8s)
  expect standings(tab) == ["Drew 100%", "Blair ruled out", "Quinn ruled out", "Remy ruled out"]
  tab.key_up("space")
  expect button_text(tab) == "You said “Drew Mulberry!”"
}

test "a link to a party that doesn't exist starts some other party" {
  tab = open_tab("/?party={each("", "0", "-3", "soon", "99999999999999999999")}")
  expect tab.count(css(".entry")) == 4
}
