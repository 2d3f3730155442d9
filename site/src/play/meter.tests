import test_tabs { css, wait }
import ../playing { open_afresh }

with test_tabs

test "each second adds awkwardness, which comes off both stakes" {
  tab = open_afresh()
  expect tab.texts(css(".meter b")) == ["0", "+100", "−10"]
  tab.key_down("space")
  wait(500ms)
  for awkwardness in [1, 2, 3, 5, 6, 8, 10, 12, 14, 16] {
    wait(1s)
    expect tab.texts(css(".meter b"))
      == ["{awkwardness}", "+{100 - awkwardness}", "−{10 + awkwardness}"]
  }
}

test "the meter says how the room is taking it" {
  (held, awkwardness, words) = each(
    (4.5s, "5", "Nobody suspects a thing."),
    (5.5s, "6", "A little effusive."),
    (13.5s, "24", "An eyebrow goes up."),
    (14.5s, "27", "Somebody coughs."),
    (31.5s, "94", "You will have to move abroad."),
  )
  tab = open_afresh()
  tab.key_down("space")
  wait(held)
  expect tab.texts(css(".reading > *")) == [awkwardness, words]
}
