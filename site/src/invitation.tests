// Good invitations and smudged ones. The top of playing.tests describes party 2.
import test_tabs { css, open_blank_tab, wait }
import ./playing {
  beginning, bookmark_text, evening_key, first_book, notices, open_afresh, open_again, place,
  play_evening, stall_for, standings, tapped, verdict, welcome,
}

with test_tabs

const smudged = "That invitation is too smudged to read."

fn leave_at_third_guest() {
  tab = open_afresh()
  play_evening(tab, [13, 9])
  tab.close()
}

test "a good party's number, or none at all, brings no notice" {
  query =
    each("", "?", "?party=1", "?party=999999", "?party=2&from=chat", "?afterparty=x", "#party=x")
  tab = open_afresh(address: "/{query}")
  wait(100ms)
  expect tab.count(css(".toast")) == 0 and tab.count(css(".entry")) == 4
}

test "the rest of a good address doesn't change the party" {
  expect standings(open_afresh(address: "/?party=2&from=chat")) == standings(open_afresh())
}

test "the evening comes back with no invitation, a smudged one, or one to the same party" {
  set_time_limit(120s)
  leave_at_third_guest()
  tab = open_again(each("/", "/?party=abc", "/?party=", "/?party=2", "/?from=chat&party=02"))
  expect place(tab) == "162 charm, Your boss, 3 questions left"
}

test "an invitation to another party starts that one, and drops the old evening" {
  leave_at_third_guest()
  tab = open_again("/?party=3")
  expect place(tab) == beginning
  expect standings(tab) == ["Evelyn 25%", "Mika 25%", "Noor 25%", "Pat 25%"]
  expect notices(tab).is_empty()
  tab.visit("/?party=2")
  expect place(tab) == beginning and standings(tab) == first_book
}

test "another evening drops the invitation from the address, and keeps the page's own path" {
  tab = open_afresh(address: "/index.html?party=2")
  play_evening(tab, [0, 0, 0, 0, 0])
  tab.click("Another evening")
  expect tab.address() == "/index.html"
}

test "a link to a party that doesn't exist starts some other party, and says so" {
  damage =
    each("", "=", "=0", "=-3", "=2.", "=1000000", "=soon", "=99999999999999999999", "=%ff", "=%")
  tab = open_afresh(address: "/?from=chat&party{damage}")
  expect tab.count(css(".entry")) == 4
  expect tab.texts(css(".toast span")) == [smudged]
  stall_for(tab, 1.5s)
  expect verdict(tab)[1].starts_with("You let go after 1 hint")
}

test "with a smudged invitation, each notice has its turn" {
  leave_at_third_guest()
  tab = open_again("/?party=abc")
  expect notices(tab) == [smudged]
  wait(5.5s)
  expect notices(tab) == [welcome]
  wait(4s)
  expect notices(tab) == [welcome]
  wait(2s)
  expect notices(tab).is_empty()
}

test "a smudged invitation doesn't call your own evening a different party" {
  tab = open_afresh()
  play_evening(tab, [0])
  tab.visit("/?party=2.0")
  expect place(tab) == "−10 charm, Aunt Prudence, 3 questions left" and notices(tab) == [smudged]
  wait(5.5s)
  expect notices(tab) == [welcome]
}

test "whatever was kept, a smudged invitation brings the same notice, and no untrue one" {
  set_time_limit(120s)
  smudge = each("", "2.0", "soon")
  (text, comes_back) = each(
    ("", false),
    (bookmark_text([`{"held":0,"is_said":false}`]), false),
    (bookmark_text([tapped]), true),
    (bookmark_text([tapped], party: 3), true),
    (`{"ended_party":2}`, false),
    ("nonsense", false),
  )
  tab = open_blank_tab()
  if text != "" { tab.store(:local, evening_key, text) }
  tab.visit("/?party={smudge}")
  expect notices(tab) == [smudged]
  wait(5.5s)
  expect notices(tab) == if comes_back { [welcome] } else { [] }
}

test "another evening leaves a smudged invitation behind" {
  tab = open_afresh(address: "/?party=2.")
  play_evening(tab, [0, 0, 0, 0, 0])
  tab.click("Another evening")
  expect tab.address() == "/" and tab.count(css(".toast")) == 0
}
