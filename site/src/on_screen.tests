// Plays parties at random, and holds the page to the brief's rules. The right answers are worked
// out from the words on the screen, with none of the game's own code. An evening takes some
// seconds, so the seeds are listed, and not generated by the hundred.
import random
import test_tabs { BrowserTab, css, wait }
import ./playing {
  button_text, next_guest, open_afresh, open_topics, play_evening, questions_left, shown_hints,
  stall_for, verdict, waiting_topics,
}
import ./rules/evening { party_count }

with test_tabs

// Few frames keep whole evenings quick to test.
const few_frames = 5

data ShownCard { name: Text, facts: List<Text>, chance: Text }

// The address book from top to bottom.
fn shown_cards(tab: BrowserTab) -> List<ShownCard> {
  List.filled_by(tab.count(css(".entry")), rank => {
    entry = ".entry[aria-posinset='{rank + 1}']"
    expect tab.attribute(css(entry), "style") == "--rank: {rank};"
    [name, job, pet, school, hobby, chance] = tab.texts(css("{entry} :is(.name, .fact, .chance)"))
      else panic("a card has a name, four facts and a chance")
    ShownCard { name, facts: [job, pet, school, hobby], chance }
  })
}

fn odds(card: ShownCard, hints: [Text]) -> Int {
  var product = 1
  for hint in hints {
    fits = card.facts.any(fact => hint.contains(fact))
    if hint.starts_with("Probably") and fits { product *= 3 }
    if not hint.starts_with("Probably") and not fits { product = 0 }
  }

  product
}

fn chance(part: Int, whole: Int) -> Text {
  if part == 0 { return "Ruled out" }
  if part == whole { return "100%" }
  "{(100.0 * F64(part) / F64(whole)).round().to_int_clamped(1, 99)}%"
}

// Checks the book against the hints on show, and returns the name on top.
fn check_book(tab: BrowserTab) -> Text {
  (cards, hints) = (shown_cards(tab), shown_hints(tab))
  whole = cards.sum(card => odds(card, hints))
  expect cards == cards.sorted_by(card => (-odds(card, hints), card.name[..]))
  expect cards.map(card => card.chance) == cards.map(card => chance(odds(card, hints), whole))
  expect tab.texts(css(".top .name")) == [cards[0].name]
  expect tab.count(css(".out")) == cards.count(card => odds(card, hints) == 0)
  cards[0].name
}

// Goes on holding, and checks that hints are only ever added and that nothing is given away.
fn keep_holding(tab: BrowserTab, ms: Int) {
  for done in 0..ms by 4000 {
    earlier = shown_hints(tab)
    wait(1ms * min(ms - done, 4000))
    expect shown_hints(tab)[..earlier.size] == earlier
    expect button_text(tab) == "Let go to say “{check_book(tab)}!”"
    expect tab.texts(css(".of-stranger, .revealed, .blurt")) == ["? ? ?"]
  }
}

type Distraction = other_key | click | leaving | help

// Nothing here is letting go, so it changes nothing. The space bar is down before and after.
fn distract(tab: BrowserTab, distraction: Distraction) {
  before = tab.texts(css(".entry, .hints li, .reading, .hold"))
  match distraction {
    :other_key => tab.press("enter")
    :click => tab.click(css(".hold"))
    :leaving => {
      tab.hide()
      wait(5s)
      tab.show()
    }
    :help => tab.click("How to play")
  }

  if distraction is :leaving | :help {
    tab.key_up("space")
    wait(5s)
    if distraction == :help { tab.click("Back to the party") }
    tab.key_down("space")
  }

  expect tab.texts(css(".entry, .hints li, .reading, .hold")) == before
}

// Checks the verdict on this name, and returns who the stranger was.
fn check_verdict(tab: BrowserTab, said: Str) -> Text {
  stranger = tab.texts(css(".of-stranger"))[0]
  expect tab.texts(css(".blurt")) == ["{said}!"] and check_book(tab) == said
  expect tab.texts(css(".revealed:not(.out) .name")) == [stranger]
  expect verdict(tab)[0]
    .starts_with(if said == stranger { "That’s the one!" } else { "Wrong name." })
  stranger
}

test "the hints on show rank the book, and its top name is the one that's said" {
  set_time_limit(120s)
  var rng = random.new(each(0..4))
  party = 1 + rng.below(party_count)
  tab = open_afresh(address: "/?party={party}", frame_rate: few_frames)
  hasty = open_afresh(address: "/?party={party}", browser: "hasty", frame_rate: few_frames)
  for position in 0..5 {
    tab.key_down("space")
    keep_holding(tab, rng.below(15_000))
    distract(tab, Distraction.all[rng.below(4)])
    keep_holding(tab, rng.below(16_000))
    on_top = check_book(tab)
    tab.key_up("space")
    expect button_text(tab) == "You said “{on_top}!”"

    // Someone who waits for no hint at all meets the same stranger.
    first = check_book(hasty)
    hasty.press("space")
    wait(1s)
    expect check_verdict(tab, on_top) == check_verdict(hasty, first)
    if position == 4 { break }
    tab.click("Next guest")
    hasty.click("Next guest")
    wait(1s)
  }
}

const topics: List<Text> = ["Job", "Pet", "School", "Hobby"]

// The topics on which the cards that aren't ruled out differ.
fn telling_topics(tab: BrowserTab) -> List<Text> {
  possible = shown_cards(tab).filter(card => card.chance != "Ruled out")
  topics.filter(
    topic => Set.of(possible.map(card => card.facts[topics.find(topic) else never])).size > 1
  )
}

test "a question moves no card, and its true answer comes among the hints that would have come" {
  set_time_limit(120s)
  var rng = random.new(each(0..3)), left = 3
  party = 1 + rng.below(party_count)
  tab = open_afresh(address: "/?party={party}", frame_rate: few_frames)
  silent = open_afresh(address: "/?party={party}", browser: "silent", frame_rate: few_frames)
  for _ in 0..5 {
    tab.key_down("space")
    silent.key_down("space")
    keep_holding(tab, rng.below(10_000))
    expect open_topics(tab) == if left > 0 { telling_topics(tab) } else { [] }
    before = tab.texts(css(".entry, .hints li, .hold, .questions-left"))
    for _ in 0..4 { tab.press("{1 + rng.below(4)}") }
    expect tab.texts(css(".entry, .hints li, .hold, .questions-left")) == before
    (place, asked) = (shown_hints(tab).size, topics.find(waiting_topics(tab).join("")))
    keep_holding(tab, 4500 + rng.below(8000))
    on_top = check_book(tab)
    tab.key_up("space")
    silent.key_up("space")
    wait(1s)
    stranger = check_verdict(tab, on_top)
    expect silent.texts(css(".of-stranger")) == [stranger]
    var expected = shown_hints(silent)
    if asked is some(topic) {
      card = shown_cards(tab).first_where(shown => shown.name == stranger) else never
      expected.insert(place, "Answer: {card.facts[topic]}")
      _ = expected.pop()
      left -= 1
    }

    expect shown_hints(tab) == expected and questions_left(tab).starts_with("{left} ")
    next_guest(silent)
    next_guest(tab)
  }

  expect left < 3
}

// Party 2's first hint puts Quinn above Blair.
test "letting go in the frames around a hint says the name that was drawn" {
  set_time_limit(120s)
  var said = List<Text>()
  for ms in 980..1060 by 16 {
    tab = open_afresh()
    tab.set_frame_rate(60)
    tab.key_down("space")
    wait(1ms * ms)
    on_top = check_book(tab)
    tab.key_up("space")
    wait(1s)
    _ = check_verdict(tab, on_top)
    said.push(on_top)
    tab.close()
  }

  expect said.first() == "Blair Tuppence" and said.last() == "Quinn Abara"
}

test "running out of breath says the name on top" {
  set_time_limit(120s)
  party = each(1, party_count)
  tab = open_afresh(address: "/?party={party}", frame_rate: few_frames)
  tab.key_down("space")
  keep_holding(tab, 31_500)
  on_top = check_book(tab)
  wait(2s)
  _ = check_verdict(tab, on_top)
}

test "the report's wait is what really comes of holding on for the next hint" {
  set_time_limit(120s)
  var rng = random.new(each(0..4))
  party = 1 + rng.below(party_count)
  held = List.filled_by(5, _ => rng.below(29))
  longer =
    held.map(seconds => [1, 5, 9, 13, 17, 21, 25, 29].first_where(due => due > seconds) else never)
  tab = open_afresh(address: "/?party={party}", frame_rate: few_frames)
  play_evening(tab, held)
  patient = open_afresh(address: "/?party={party}", browser: "patient", frame_rate: few_frames)
  play_evening(patient, longer)
  expect tab.texts(css("tbody td:nth-child(3)")) == patient.texts(css("tbody td:nth-child(2)"))
  expect tab.count(css("tbody td:nth-child(3) .said")) == 5
  expect tab.texts(css(".totals dd"))[3] == patient.texts(css(".score b"))[0]
}

// Nobody is told which presses count. The button's words have to be right either way.
test "letting go says a name just when the button offers one, and it's that name" {
  set_time_limit(120s)
  earlier_names = each(0, 1, 5)
  (pressed_at, lifted_at) = each((0, 0), (200, 499), (499, 500), (200, 501), (500, 500), (0, 1700))
  tab = open_afresh(frame_rate: few_frames)
  for _ in 0..earlier_names {
    wait(1s)
    stall_for(tab, 0s)
    tab.click(css(".golden"))
  }

  if earlier_names == 5 {
    wait(1s)
    tab.click("Another evening")
  }

  waiting = button_text(tab)
  wait(1ms * pressed_at)
  tab.key_down("space")
  wait(1ms * (lifted_at - pressed_at))
  offered = button_text(tab).strip_prefix("Let go to say ")
  expect (tab.count(css(".held")) == 1) == (offered is not none)
  tab.key_up("space")
  expect button_text(tab) == if offered is some(name) { "You said {name}" } else { waiting }
}
