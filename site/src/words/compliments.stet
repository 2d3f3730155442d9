// What the player says to fill the time.
import ../rules/timing { Held }

// Each row is more desperate than the last, and has a line for each of an evening's strangers.
const compliments: [[Str; 5]; 8] = [
  [
    "my very dear friend",
    "my dear, dear friend",
    "my dear old friend",
    "my great and good friend",
    "one of my dearest, in fact",
  ],
  [
    "who hasn’t aged a day", "about whom I’ve told you so much", "who lights up every room",
    "and just look at that outfit", "whom I was thinking of only today",
  ],
  [
    "who really needs no introduction",
    "whose name is on everyone’s lips",
    "once met, never forgotten",
    "a household name, in my household",
    "who has made quite a name for themselves",
  ],
  [
    "owner of the finest elbows in the county",
    "a giant in the field of, well, that field",
    "who has always been exactly this tall",
    "who stands up so beautifully",
    "famous for having that very face",
  ],
  [
    "to whom I would give either kidney", "after whom I shall name my children",
    "the wind beneath my actual wings", "whom I love more than my own mother",
    "for whom I would fight a swan",
  ],
  [
    "a lighthouse! A cathedral! A sandwich", "less a person than a public holiday",
    "the eighth wonder, and also the ninth", "of whom the moon is frankly jealous",
    "the reason that we have a Renaissance",
  ],
  [
    "a mammal, and I don’t say that lightly",
    "who is, and I cannot stress this enough, here",
    "born, famously, on their birthday",
    "whose name has such wonderful letters in it",
    "a person! With legs! Is it hot in here",
  ],
  ["help", "I can see a bright light", "oh no", "tell my family I tried", "air"],
]

// A new line comes halfway between two hints, so that there's one thing to read at a time.
const first_compliment_ms = 3000

// When the line that's being said at this moment began.
pub fn line_start(held: Held) -> Held {
  max(held - (held - first_compliment_ms).floor_mod(timing.hint_gap_ms), 0)
}

expect [0, 2999, 3000, 6999, 7000].map(held => line_start(held)) == [0, 0, 3000, 3000, 7000]

pub fn compliment(held: Held, variation: Int) -> Text {
  if held < first_compliment_ms { return "This is my dear friend…" }
  row = compliments[(held - first_compliment_ms) / timing.hint_gap_ms]
  "…{row[variation.floor_mod(row.size)]}…"
}

test "five strangers in a row get forty different compliments" {
  var lines = Set<Text>()
  for variation in 7..12 {
    for held in first_compliment_ms..=timing.breath_ms by 1000 {
      lines.add(compliment(held, variation))
    }
  }

  expect lines.size == 40
}
