import test_tabs { BrowserTab, css, role, wait }
import ../playing { next_guest, open_afresh, play_evening, stall_asking, stall_for }

with test_tabs

fn report() -> BrowserTab {
  tab = open_afresh()
  play_evening(tab, [10, 13, 13, 30, 5])
  tab
}

// Reads a line's points back as percentages.
fn chances(tab: BrowserTab, line: Str) -> List<Int> {
  points = tab.attribute(css("polyline.{line}"), "points") else ""
  points.split(' ').list().filter_map(point => 150 - try (try point.cut(',').1).to_int())
}

test "a replay charts each card's chance, and the charm after each hint" {
  tab = report()
  expect chances(tab, "actual") == [25, 13, 17, 25, 100, 100, 100, 100, 100]
  expect chances(tab, "mistaken") == [25, 13, 17, 25, 0, 0, 0, 0, 0]
  expect tab.texts(css(".payoff text"))
    == ["−10", "−11", "−16", "−26", "+76", "+64", "+50", "+34", "+16"]
  expect tab.texts(css("figcaption span"))
    == ["Drew Mulberry, who it was", "Blair Tuppence, who you said"]
  for (band, charm) in [(".yours text", "−26"), (".next text", "+76")] {
    expect tab.attribute(css(band), "x") == tab.attribute(css(".payoff text", text: charm), "x")
  }
}

// The four cards are level, so a clear hint doubles the top one's chance, and a half-heard one
// multiplies it by 1.5. With 45% clear, that's 25% to 43.1%, which is worth 19.9 and costs 8.
test "a replay gives the next hint, and what waiting was worth on the odds" {
  expect report().texts(css(".account :is(p, blockquote)")) == [
    "At 10 s, with awkwardness 16: Blair Tuppence, 25% likely. Wrong, for −26.",
    "Every weekend there are scales on my kitchen table.",
    "Heard clearly: Fishing or Baking.",
    "At 13 s, with awkwardness 24: Drew Mulberry, 100% likely. Right, for +76.",
    "On what you knew, waiting for one more hint would have gained 12 charm on average.",
  ]
}

test "each introduction has its own replay" {
  tab = report()
  tab.click(role(:tab, "Your boss"))
  expect tab.texts(css("blockquote")) == ["Our school owed a great deal to Saint Bernard."]
  expect tab.has_text(css(".account"), "would have cost 12 charm")
  expect chances(tab, "actual")[..4] == [17, 33, 43, 100] and tab.count(css(".mistaken")) == 0
  tab.click(role(:tab, "Your ex"))
  expect tab.texts(css(".next"))
    == ["The next hint There wasn’t one. They had told you everything."]
}

test "a gain's bar rises from the line and a loss's hangs from it, to one scale" {
  set_time_limit(120s)
  bars = report().bounding_boxes(css(".payoff rect"))
  (loss_of_26, gain_of_76) = (bars[3], bars[4])
  expect (gain_of_76.y + gain_of_76.height - loss_of_26.y).abs() < 0.1
  expect (gain_of_76.height * 26.0 / 76.0 - loss_of_26.height).abs() < 0.1
}

// Opens whatever unfolds, with the keyboard alone.
fn unfold(tab: BrowserTab) {
  if tab.count(css("details:not([open])")) > 0 { tab.press_in(css("summary"), "enter") }
}

test "the keyboard can find out which name each bar stands for" {
  tab = report()
  unfold(tab)
  expect tab.has_text(css(".replay"), "Quinn Abara, 50%")
  expect tab.texts(css("details li"))[2..5] == [
    "At 5 s, with awkwardness 6: Quinn Abara, 50% likely. Wrong, for −16.",
    "At 10 s, with awkwardness 16: Blair Tuppence, 25% likely. Wrong, for −26.",
    "At 13 s, with awkwardness 24: Drew Mulberry, 100% likely. Right, for +76.",
  ]
}

test "nothing in the report is only in a tooltip" {
  set_time_limit(120s)
  tab = report()
  for listener in tab.texts(role(:tab)) {
    tab.press_in(role(:tab, listener), "enter")
    unfold(tab)
    owners = List.filled_by(tab.count(css("svg.chart > *")), i => {
      css("svg.chart > :nth-child({i + 1}):has(> title)")
    })

    tips = owners.filter(owner => tab.count(owner) == 1).map(owner => tab.name_of(owner))
    expect tips.size == tab.count(css("body title, [title]"))
    for tip in tips { expect tab.has_text(css("main"), tip) }
  }
}

test "after a release with no hints, the bands are clear of the chart's first caption" {
  set_time_limit(120s)
  tab = open_afresh()
  play_evening(tab, [0, 0, 0, 0, 0])
  caption = tab.bounding_box(css(".chart text", text: "Each card’s chance"))
  expect not tab.bounding_boxes(css(".chart :is(.yours, .next) rect"))
    .any(band => band.overlaps(caption))
}

// Between them, these put a band in every column.
test "wherever the bands are, nothing in the chart touches a caption" {
  set_time_limit(120s)
  tab = open_afresh(address: "/?party=6")
  tab.set_frame_rate(4)
  tab.set_reduced_motion(true)
  play_evening(tab, [0, 5, 13, 21, 29])
  for listener in tab.texts(role(:tab)) {
    tab.click(role(:tab, listener))
    marks = tab.bounding_boxes(css(".chart :is(rect, polyline, text:not(.title))"))
    for caption in tab.bounding_boxes(css(".chart .title")) {
      expect not marks.any(mark => mark.overlaps(caption))
    }
  }
}

// Taps through the evening, but for one guest, who's asked about a topic. Opens that closer look.
fn report_asking(topic: Str, chosen_at: Duration, held: Duration, position: Int = 0) -> BrowserTab {
  tab = open_afresh()
  for guest in 0..5 {
    if guest == position { stall_asking(tab, topic, chosen_at, held) } else { stall_for(tab, 0s) }
    next_guest(tab)
  }

  tab.click(role(:tab, tab.texts(role(:tab))[position]))
  tab
}

fn your_question(tab: BrowserTab) -> List<Text> {
  tab.texts(css(".question :is(h4, p:not(:has(+ dl)), dl > div)"))
}

// The number on the chart's axis that's marked as the answer's.
fn answer_number(tab: BrowserTab) -> List<Text> {
  tab.texts(
    css(".chart > text[y='330'][x='{tab.attribute(css(".chart .answer circle"), "cx") else ""}']")
  )
}

test "a question that was answered is named in its row, marked in its chart, and reviewed" {
  tab = report_asking("Hobby", 0s, 1.5s)
  expect tab.texts(css("tbody tr > :first-child"))[..2]
    == ["Your flatmate Asked: Hobby", "Aunt Prudence"]
  expect your_question(tab) == [
    "Your question",
    "You asked about their hobby, and the answer was Fishing.",
    "Without it you’d have said Quinn Abara, for −11.",
    "Job 50%",
    "Pet 75%",
    "School 75%",
    "Hobby 75%",
  ]
  expect answer_number(tab) == ["1"] and chances(tab, "actual")[..3] == [25, 100, 100]
  tab.click(role(:tab, "Aunt Prudence"))
  expect tab.count(css(".question, .chart .answer")) == 0
}

test "after an answer, the next hint is the one that it put off" {
  tab = report_asking("Pet", 6s, 9.5s)
  expect tab.texts(css("tbody tr"))[0]
    == "Your flatmate Asked: Pet Blair Tuppence (wrong) −24 Blair Tuppence (wrong) −34 −10 Wrong either way"
  expect tab.has_text(css(".account .next"), "Half heard: probably Cat or Parrot.")
  expect tab.has_text(css(".account"), "would have gained 8 charm")
  expect your_question(tab)[3..] == ["Job 67%", "Pet 83%", "School 83%", "Hobby 83%"]
  expect answer_number(tab) == ["3"]
    and chances(tab, "actual") == [25, 13, 17, 50, 50, 100, 100, 100, 100]
}

test "a question that was still waiting is the next hint, and isn't reviewed" {
  tab = report_asking("Hobby", 2s, 3.5s)
  expect tab.texts(css("tbody tr"))[0]
    == "Your flatmate Quinn Abara (wrong) −13 Drew Mulberry (right) +94 +107 One hint too soon"
  expect tab.texts(css(".account :is(p, blockquote)"))[1..] == [
    "I fish. Would you hold these maggots a moment?",
    "The answer to your question: Fishing.",
    "At 5 s, with awkwardness 6: Drew Mulberry, 100% likely. Right, for +94.",
    "On what you knew, waiting for one more hint would have gained 52 charm on average.",
  ]
  expect your_question(tab).is_empty() and answer_number(tab) == ["2"]
}

test "a topic that couldn't be chosen has the chance that the top card already had" {
  expect your_question(report_asking("Job", 13.5s, 17.5s, position: 4))[2..] == [
    "Without it you’d have said Alex Pomfret, for −136.",
    "Job 100%",
    "Pet 50%",
    "School 67%",
    "Hobby 67%",
  ]
}

test "a wait that's worth nothing on the odds is a toss-up" {
  tab = open_afresh()
  play_evening(tab, [5, 0, 0, 0, 0])
  expect tab.texts(css(".account > :last-child > *"))
    == ["Luck aside", "On what you knew, waiting for one more hint was a toss-up."]
}
