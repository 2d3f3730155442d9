import test_tabs { css, wait }
import ../playing { open_afresh }

with test_tabs

test "the compliments go on while the stranger drops hints" {
  tab = open_afresh()
  tab.key_down("space")
  wait(500ms)
  expect tab.texts(css(".bubble")) == ["This is my dear friend…"]
  wait(3s)
  expect tab.texts(css(".compliment")) == ["…my dear old friend…"]
  expect tab.texts(css(".remark > *")) == [
    "Half heard over the music",
    "School was stern old ladies in black, and one piano.",
    "probably Convent or Ballet",
  ]
  wait(10s)
  expect tab.texts(css(".compliment")) == ["…once met, never forgotten…"]
  expect tab.texts(css(".remark > *"))
    == ["Heard clearly", "Every weekend there are scales on my kitchen table.", "Fishing or Baking"]
}

test "the hints so far stay on show, and those to come give nothing away" {
  tab = open_afresh()
  tab.key_down("space")
  wait(14s)
  expect tab.texts(css(".hints li")) == [
    "Probably Convent or Ballet", "Probably Parrot or Tortoise", "Probably Cat or Parrot",
    "Certainly Fishing or Baking", "Hint 5", "Hint 6", "Hint 7", "Hint 8",
  ]
  expect tab.texts(css(".tag")) == ["Your flatmate", "You", "? ? ?"]
}
