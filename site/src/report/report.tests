import test_tabs { css, wait }
import ../playing { next_guest, open_afresh, play_evening, stall_asking, stall_for, standings }

with test_tabs

// These holds cost 16, 24, 1, 89 and 6 in awkwardness. The next hints were due at 13, 17, 5 and
// 9 seconds, where it's 24, 36, 6 and 14.
test "the report compares each release with one more hint" {
  tab = open_afresh()
  play_evening(tab, [10, 13, 1, 30, 5])
  expect tab.texts(css("tbody tr")) == [
    "Your flatmate Blair Tuppence (wrong) −26 Drew Mulberry (right) +76 +102 One hint too soon",
    "Aunt Prudence Pip Larkspur (right) +76 Pip Larkspur (right) +64 −12 No need to wait",
    "Your boss Robin Figgis (wrong) −51 Robin Figgis (wrong) −56 −5 Wrong either way",
    "Your ex Evelyn Crumb (right) +11 No hints were left 0 Heard it all",
    "The Ambassador Alex Pomfret (wrong) −106 Alex Pomfret (wrong) −114 −8 Wrong either way",
  ]
  expect tab.texts(css(".totals dd")) == ["2 of 5", "61", "−96", "−19"]
  expect tab.texts(css("h2")) == ["Several Guests Renamed Without Consent"]
}

test "another evening starts from nothing, with new people" {
  tab = open_afresh()
  first_book = standings(tab)
  play_evening(tab, [0, 0, 0, 0, 0])
  tab.click("Another evening")
  expect tab.texts(css(".score, .of-listener")) == ["0 charm", "Your flatmate"]
  expect tab.address() == "/"
  expect standings(tab) != first_book and tab.is_focused(css(".hold"))
}

// At this size, "Another evening" comes up where "Read the report" was.
test "a double click on a phone that's on its side doesn't throw the report away" {
  set_time_limit(120s)
  tab = open_afresh()
  tab.resize(640, 360)
  play_evening(tab, [0, 0, 0, 0])
  stall_for(tab, 500ms)
  tab.point_at("Read the report", 30, 35)
  for _ in 0..2 {
    tab.pointer_down()
    tab.pointer_up()
    wait(250ms)
  }

  expect tab.is_visible("Party no. 2")
}

test "the best evening outlasts a reload and a worse evening" {
  tab = open_afresh()
  for (seconds, best) in [(1, "−265"), (0, "−260"), (2, "−260")] {
    play_evening(tab, [seconds; 5])
    expect tab.texts(css(".best b")) == [best]
    tab.reload()
  }
}

test "a second evening can be the best one" {
  tab = open_afresh()
  play_evening(tab, [5, 1, 1, 1, 1])
  expect tab.texts(css(".best b")) == ["−270"]
  tab.click("Another evening")
  wait(1s)
  play_evening(tab, [0, 0, 0, 0, 0])
  expect tab.texts(css(".best b")) == tab.texts(css(".score b"))
}

test "a best evening is kept even if its report is never opened" {
  tab = open_afresh()
  play_evening(tab, [0, 0, 0, 0])
  stall_for(tab, 500ms)
  tab.visit("/?party=3")
  tab.visit("/?party=2")
  play_evening(tab, [1, 1, 1, 1, 1])
  expect tab.texts(css(".score b, .best b")) == ["−265", "−260"]
}

test "a challenge takes a friend to the same party" {
  tab = open_afresh(address: "/")
  first_book = tab.texts(css(".entry"))
  play_evening(tab, [0, 0, 0, 0, 0])
  tab.click("Challenge a friend")
  query = (tab.copied() else "").cut('?').1 else ""
  friend = open_afresh(address: "/?{query}", browser: "friend")
  expect friend.texts(css(".entry")) == first_book
  play_evening(friend, [0, 0, 0, 0, 0])
  expect friend.texts(css(".dateline, tbody tr")) == tab.texts(css(".dateline, tbody tr"))
}

test "the report says when the next hint would have misled" {
  tab = open_afresh(address: "/?party=6")
  play_evening(tab, [1, 0, 0, 0, 0])
  expect tab.texts(css("tbody tr"))[0]
    == "Your flatmate Drew Mulberry (right) +99 Toni Bellwether (wrong) −16 −115 Just in time"
}

test "a notice that outlasts the report covers neither the hold button nor a card" {
  set_time_limit(120s)
  tab = open_afresh()
  tab.resize(390, 800)
  play_evening(tab, [0, 0, 0, 0, 0])
  tab.click("Challenge a friend")
  tab.click("Another evening")
  notice = tab.bounding_box(css(".toast"))
  expect not tab.bounding_boxes(css(".hold, .entry")).any(box => box.overlaps(notice))
}

test "the holds are added up before their seconds are rounded down" {
  (held, seconds) = each((900ms, "4"), (500ms, "2"))
  tab = open_afresh()
  tab.set_frame_rate(60)
  for _ in 0..5 {
    stall_for(tab, held)
    tab.click(css(".golden"))
    wait(1s)
  }

  expect tab.texts(css(".totals > :nth-child(2) > *")) == ["Seconds stalled", seconds]
}

test "on the narrowest phone, a figure beside a long name stays on one line" {
  set_time_limit(120s)
  tab = open_afresh(address: "/?party=17")
  tab.resize(320, 568)
  play_evening(tab, [0, 0, 0, 0, 0])
  expect tab.texts(css("tbody tr:last-child .said"))
    == ["Blair Tuppence (wrong) −100", "Blair Tuppence (wrong) −101"]
  line = tab.bounding_box(css("tbody tr:last-child td:nth-child(4) b")).height
  expect tab.bounding_boxes(css("tbody tr:last-child .said b")).all(box => box.height < 1.5 * line)
}

test "the headline follows the names that were right, and the charm" {
  (seconds, charm, headline) = each(
    ([0, 0, 0, 0, 0], "−260", "Partygoer Last Seen Leaving by Bathroom Window"),
    ([13, 9, 17, 0, 0], "56", "Partygoer Recognizes Narrow Majority of Friends"),
    ([13, 9, 17, 13, 21], "152", "Delightful Evening Marred by Single Incident"),
    ([29, 29, 29, 29, 29], "80", "Introductions Correct, but Guests Miss Last Train"),
    ([13, 9, 17, 13, 25], "336", "Five Dear Friends, and a Name for Each"),
  )
  tab = open_afresh()
  play_evening(tab, seconds)
  expect tab.texts(css(".score b, h2")) == [charm, headline]
}

test "three good questions can earn the best headline" {
  tab = open_afresh()
  for topic in ["Hobby", "Job"] {
    stall_asking(tab, topic, 0s, 1.5s)
    next_guest(tab)
  }

  play_evening(tab, [17, 13])
  stall_asking(tab, "Job", 13.5s, 17.5s)
  next_guest(tab)
  expect tab.texts(css(".score b, h2")) == ["402", "Local Marvel Knows Absolutely Everyone"]
}

test "a challenge gives the charm, and the page's address with the party's number" {
  tab = open_afresh()
  play_evening(tab, [0, 0, 0, 0, 0])
  tab.click("Challenge a friend")
  (boast, link) = (tab.copied() else "").cut_text("http")
  expect boast == "I left this party with −260 charm. Your turn: "
  expect ((link else "").cut_text("://").1 else "").cut('/').1 == "?party=2"
}
