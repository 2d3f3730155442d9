// Reloading the page, or opening it again later. The top of playing.tests describes party 2.
import test_tabs { BrowserTab, css, wait }
import ./playing {
  beginning, bookmark_text, button_text, evening_key, first_book, next_guest, notices, open_afresh,
  open_again, place, play_evening, questions_left, result, shown_hints, stall_asking, stall_for,
  standings, tapped, verdict, waiting_topics, welcome,
}

with test_tabs

test "a reload brings back the same guest, with the names, the charm and the questions" {
  tab = open_afresh()
  tab.click("Hobby")
  stall_for(tab, 1.5s)
  expect result(tab) == "Drew Mulberry! That’s the one! +99 charm"
  tab.click("Next guest")
  tab.reload()
  expect place(tab) == "99 charm, Aunt Prudence, 2 questions left"
  expect tab.name_of(css(".progress .right")) == "Your flatmate: right"
  expect notices(tab) == [welcome]
  stall_for(tab, 9.5s)
  expect result(tab) == "Pip Larkspur! That’s the one! +86 charm"
}

test "a name that was said comes back with its verdict, and only counts once" {
  tab = open_afresh()
  stall_for(tab, 3.5s)
  for _ in 0..3 {
    tab.reload()
    expect result(tab) == "Quinn Abara! Wrong name. −13 charm" and tab.is_focused("Next guest")
    expect place(tab) == "−13 charm, Your flatmate, 3 questions left"
  }
}

test "a reload before the room reacts doesn't take the name back" {
  tab = open_afresh()
  tab.press("space")
  tab.reload()
  expect result(tab) == "Blair Tuppence! Wrong name. −10 charm"
}

// Returns all that the report says, with each closer look.
fn play_with_questions(tab: BrowserTab, reloads: Bool) -> List<Text> {
  for position in 0..5 {
    match position {
      0 => stall_asking(tab, "Hobby", 2s, 3.5s)
      1 => {
        tab.click("Job")
        stall_for(tab, 1.5s)
      }
      2 => stall_for(tab, 17.5s)
      3 => stall_for(tab, 13.5s)
      else => stall_asking(tab, "Job", 13.5s, 17.5s)
    }

    if reloads { tab.reload() }
    next_guest(tab)
    if reloads and position < 4 { tab.reload() }
  }

  List.filled_by(5, position => {
    tab.click(css("[role=tab]:nth-child({5 - position})"))
    tab.texts(css(".masthead, .report")).join(" ")
  })
}

test "an evening with reloads has the same report and best score, and the report ends it" {
  set_time_limit(120s)
  tab = open_afresh()
  expect play_with_questions(tab, true)
    == play_with_questions(open_afresh(browser: "steady"), false)
  expect tab.texts(css(".totals dd, .best b")) == ["4 of 5", "53", "290", "352", "290"]
  expect tab.texts(css("tbody tr"))[0].ends_with("+107 One hint too soon")
  expect tab.has_text(css(".account .next"), "The answer to your question: Fishing.")
  expect tab.texts(css("tbody tr > :first-child")) == [
    "Your flatmate",
    "Aunt Prudence Asked: Job",
    "Your boss",
    "Your ex",
    "The Ambassador Asked: Job",
  ]

  tab.reload()
  expect place(tab) == beginning and standings(tab) == first_book and notices(tab).is_empty()
  play_evening(tab, [0, 0, 0, 0, 0])
  expect tab.texts(css(".score b, .best b")) == ["−260", "290"]
}

test "after the report, a plain address deals a fresh party" {
  tab = open_afresh()
  play_evening(tab, [0, 0, 0, 0, 0])
  tab.visit("/")
  expect place(tab) == beginning and standings(tab) != first_book
}

test "there's a notice only once the player has done something" {
  tab = open_afresh()
  wait(10s)
  tab.reload()
  expect notices(tab).is_empty()
  match each("topic", "hold", "tap") {
    "topic" => tab.click("Job")
    "hold" => tab.key_down("space")
    else => tab.press("space")
  }

  wait(500ms)
  expect notices(tab).is_empty()
  tab.reload()
  expect notices(tab) == [welcome]
}

test "a fresh party is kept from the start, and so is another evening" {
  set_time_limit(120s)
  tab = open_afresh(address: "/")
  for _ in 0..2 {
    book = tab.texts(css(".entry"))
    tab.reload()
    expect tab.texts(css(".entry")) == book
    play_evening(tab, [0])
    tab.reload()
    expect place(tab).contains("Aunt Prudence")
    for _ in 1..5 {
      stall_for(tab, 0s)
      next_guest(tab)
    }

    tab.click("Another evening")
  }
}

test "a reload in mid-hold pauses it, and takes back no time, hint or answer" {
  tab = open_afresh()
  tab.click("Hobby")
  tab.key_down("space")
  wait(4.7s)
  tab.reload()
  tab.key_up("space")
  wait(10s)
  expect button_text(tab) == "You were interrupted. Hold to go on “As I was saying…”"
  expect shown_hints(tab) == ["Answer: Fishing"] and questions_left(tab) == "2 questions left"
  expect standings(tab) == ["Drew 100%", "Blair ruled out", "Quinn ruled out", "Remy ruled out"]
  stall_for(tab, 600ms)
  expect verdict(tab) == ["That’s the one! +94 charm", "You let go after 2 hints, 100% sure."]
}

// The second tab finds what a page that was killed, with no warning, would have left.
test "each hint and each second is kept as it comes" {
  tab = open_afresh()
  tab.key_down("space")
  wait(14.5s)
  later = open_again("/")
  expect shown_hints(later).size == 4
  expect later.texts(css(".entry, .reading")) == tab.texts(css(".entry, .reading"))
}

test "a question that's waiting comes back, and one that was taken back doesn't" {
  tab = open_afresh()
  tab.click("Pet")
  tab.reload()
  expect waiting_topics(tab) == ["Pet"] and questions_left(tab) == "3 questions left"
  tab.click("Pet")
  tab.reload()
  expect waiting_topics(tab).is_empty()
}

// This is all that the page kept before it kept evenings.
const best_and_sound = `{"best_charm":290,"is_muted":true}`

test "a browser that has only a best score and a choice of sound keeps both, even after nonsense" {
  set_time_limit(120s)
  tab = open_afresh(settings: best_and_sound)
  if each(false, true) {
    play_evening(tab, [1])
    tab.store(:local, evening_key, "nonsense")
    tab.reload()
  }

  expect place(tab) == beginning and standings(tab) == first_book
  expect tab.attribute("Sound", "aria-pressed") == "false"
  play_evening(tab, [0, 0, 0, 0, 0])
  expect tab.texts(css(".score b, .best b")) == ["−260", "290"]
}

test "what can't be read or makes no sense begins a new evening, and harms nothing else" {
  set_time_limit(120s)
  tab = open_afresh(settings: best_and_sound)
  tab.store(:local, evening_key, bookmark_text([tapped, tapped]))
  tab.reload()
  expect place(tab) == "−40 charm, Aunt Prudence, 3 questions left"
  damages: List<Text> = [
    "",
    "null",
    `{}`,
    bookmark_text([tapped])[..20].utf8_lossy(),
    bookmark_text([]),
    bookmark_text([tapped; 6]),
    bookmark_text([tapped], party: 0),
    bookmark_text([`{"held":-1,"is_said":true}`]),
    bookmark_text([`{"held":0.5,"is_said":true}`]),
    bookmark_text([`{"held":32001,"is_said":true}`]),
    bookmark_text([`{"held":99999999999999999999,"is_said":true}`]),
    bookmark_text([`{"held":0,"is_said":false}`, tapped]),
    bookmark_text([`{"held":9000,"question":{"topic":"wine","place":0},"is_said":true}`]),
    bookmark_text([`{"held":32000,"question":{"topic":"job","place":8},"is_said":true}`]),
    bookmark_text([`{"held":0,"question":{"topic":"job","place":3},"is_said":true}`]),
    `{"more":` + "[".repeat(100_000),
  ]

  for damage in damages {
    tab.store(:local, evening_key, damage)
    tab.reload()
    expect place(tab) == beginning and standings(tab) == first_book
    expect tab.count(css(".toast")) == 0 and tab.stored(:local, "dear-friend") == best_and_sound
  }

  expect tab.stored_keys(:local) == ["dear-friend", evening_key]
}

test "a browser that won't keep the evening says nothing, and never comes back to an earlier place" {
  set_time_limit(120s)
  tab = open_afresh()
  play_evening(tab, [13])
  tab.set_storage_full(true)
  play_evening(tab, [9])
  expect place(tab) == "162 charm, Your boss, 3 questions left"
  expect tab.count(css(".toast, [role=alert]")) == 0
  tab.reload()
  expect place(tab) == beginning and tab.count(css(".toast, [role=alert]")) == 0
}

// Players' browsers hold this very text, so it has to go on opening whatever the code's names are.
test "an evening with questions is read and written in the form that browsers already hold" {
  text = bookmark_text([
    `{"held":9500,"question":{"topic":"pet","place":2},"is_said":true}`,
    `{"held":0,"question":{"topic":"job","place":0},"is_said":false}`,
  ])
  tab = open_afresh()
  tab.hide()
  tab.store(:local, evening_key, text)
  later = open_again("/")
  expect place(later) == "−24 charm, Aunt Prudence, 2 questions left"
  expect waiting_topics(later) == ["Job"]
  for _ in 0..2 { later.click("Job") }
  expect later.stored(:local, evening_key) == text
}
