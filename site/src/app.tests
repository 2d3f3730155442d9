import sim { always }
import test_tabs { css, wait }
import ./playing { button_text, open_afresh, play_evening, stall_for, standings }

with test_tabs

test "nothing happens until the button is held" {
  tab = open_afresh()
  wait(10s)
  expect standings(tab) == ["Blair 25%", "Drew 25%", "Quinn 25%", "Remy 25%"]
  expect tab.texts(css(".top .fact")) == ["Magician", "Parrot", "Naval", "Knitting"]
}

test "cards rise and fall with each hint, and letting go says the top one" {
  tab = open_afresh()
  tab.key_down("space")
  wait(2s)
  expect standings(tab) == ["Quinn 38%", "Remy 38%", "Blair 13%", "Drew 13%"]
  wait(4s)
  expect standings(tab) == ["Quinn 50%", "Blair 17%", "Drew 17%", "Remy 17%"]
  expect tab.texts(css(".entry .lit")) == ["Parrot", "Parrot", "Tortoise"]
  expect button_text(tab) == "Let go to say “Quinn Abara!”"
  wait(8s)
  expect standings(tab) == ["Drew 100%", "Blair ruled out", "Quinn ruled out", "Remy ruled out"]
  tab.key_up("space")
  expect button_text(tab) == "You said “Drew Mulberry!”"
}

// The site may be in any folder, where the rest of the host isn't the game.
test "wherever the page is served, it stays there and its challenges lead there" {
  set_time_limit(120s)
  (path, query) = each(("/", ""), ("/index.html", "?party=2"), ("/friend", "?via=post&party=2#top"))
  tab = open_afresh(address: path + query)
  always(
    () => tab.address().cut('?').0 == path,
    () => {
      for _ in 0..2 {
        play_evening(tab, [0, 0, 0, 0, 0])
        tab.click("Challenge a friend")
        link = (tab.copied() else "").cut_text("://").1 else ""
        expect link.cut('?').0 == "{link.cut('/').0}{path}"
        tab.click("Another evening")
        wait(1s)
      }
    },
  )
}

// Which button lies under the second half of a double click depends on the window, so try them all.
test "just after any change of screen, no button says a name or changes it again" {
  set_time_limit(120s)
  tab = open_afresh()
  for _ in 0..6 {
    if tab.count(css(".hold")) == 1 { stall_for(tab, 500ms) }
    tab.click(css(".golden"))
    arrived_at = tab.texts(css(".score, .tag, .hold, .dateline"))
    wait(400ms)
    for number in 1..=tab.count(css(".hold, main footer button")) {
      tab.click(css(":is(.hold, main footer button):nth-of-type({number})"))
      expect tab.texts(css(".score, .tag, .hold, .dateline")) == arrived_at
    }

    wait(1s)
  }
}

test "the fullest book fits a phone or a laptop, with its cards in the order of their rank" {
  set_time_limit(120s)
  (width, height) = each((360, 700), (1280, 640))
  tab = open_afresh()
  tab.resize(width, height)
  tab.set_reduced_motion(true)
  play_evening(tab, [0, 0, 0, 0])
  tab.key_down("space")
  wait(22s)
  cards = List.filled_by(8, rank => tab.bounding_box(css(".entry[aria-posinset='{rank + 1}']")))
  for rank in 1..8 {
    expect cards[rank].y >= cards[rank - 1].y + cards[rank - 1].height
  }

  button = tab.bounding_box(css(".hold"))
  expect button.y + button.height <= F64(height) and not button.overlaps(cards[7])
  expect tab.bounding_box(css(".remark")).y >= tab.bounding_box(css(".stage")).y
  expect not tab.overflows_horizontally(css("html"))
  tab.key_up("space")
  wait(1s)
  tab.click("Read the report")
  expect not tab.overflows_horizontally(css("html"))
}

test "nothing that's clicked or pressed at random breaks the page" {
  set_time_limit(120s)
  open_afresh().run_random_steps(60)
}

test "the bars are as long as the chances, the awkwardness and the wait for the next hint" {
  tab = open_afresh()
  tab.set_frame_rate(60)
  tab.key_down("space")
  wait(6020ms)
  expect tab.attribute(css(".top .bar"), "style") == "width: 50%;"
  expect tab.attribute(css("[aria-posinset='2'] .bar"), "style") == "width: 17%;"
  expect tab.attribute(css(".track"), "style") == "--filled: 8%;"
  expect tab.attribute(css(".to-come", text: "Hint 3"), "style") == "--filled: 25%;"
  expect tab.attribute(css(".to-come", text: "Hint 4"), "style") == "--filled: 0%;"
}
