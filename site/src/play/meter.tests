import test_tabs { css, wait }
import ../playing { arrive }

test "each second adds awkwardness, which comes off both stakes" with test_tabs {
  tab = arrive()
  expect tab.texts(css(".meter b")) == ["0", "+100", "−10"]
  tab.key_down("space")
  wait(500ms)
  for awkwardness in [1, 2, 3, 5, 6, 8, 10, 12, 14, 16] {
    wait(1s)
    expect tab.texts(css(".meter b"))
      == ["{awkwardness}", "+{100 - awkwardness}", "−{10 + awkwardness}"]
  }
}
