// Numbers as the page writes them, with a real minus sign.

pub fn plain(number: Int) -> Text {
  if number < 0 { "−{-number}" } else { "{number}" }
}

pub fn signed(number: Int) -> Text {
  if number > 0 { "+{number}" } else { plain(number) }
}

expect [signed(7), signed(0), signed(-7), plain(7)] == ["+7", "0", "−7", "7"]
