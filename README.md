# This Is My Dear Friend

This is a short game about knowing when you're sure enough. You have five dear friends to introduce at
a party, and you've forgotten who they are. Stalling brings hints, but it gets more awkward every second.

**Hold** the button, or the space bar, to stall. The stranger drops hints about a job, a pet, a school
or a hobby, and the cards in your address book rise and fall. **Ask** a leading question to steer the
next hint. **Let go** to blurt out the top name. At the end, a report sets each release beside what one
more hint would have brought.

## Run it

The game is a page of HTML and SVG, written in Stet, and needs Node 22.15 or later. Serve it from this
folder:

    stet run

1. Open http://127.0.0.1:8080/?party=2 in a private window, so that no earlier evening comes back.
2. Hold the space bar. After 13 seconds the fourth hint puts Drew Mulberry at 100%.
3. Let go at once, while the awkwardness reads 24. You say "Drew Mulberry!", and the verdict is:

       That’s the one! +76 charm
       You let go after 4 hints, 100% sure.

These are the commands for working on it:

    stet run --watch      # serves it again after each edit
    stet prove            # proves the claims
    stet test             # runs the tests, some of them in Chromium
    stet test --scripts   # also runs test/, which drives the built site in Chromium
    stet release          # writes the site to site/dist

## The rules

SPEC.md is only a brief, so these were decided here.

### Parties and invitations

- A party's number always deals the same evening. "Challenge a friend" copies an invitation to it, which
  is an address that ends like `?party=2`.
- If `party` is empty, or isn't a number from 1 to 999999, it counts as no invitation, and a notice says
  "That invitation is too smudged to read."
- "Another evening" begins a new party, and drops any invitation from the address, good or smudged.

### Hints, cards and charm

- The first hint comes after one second of holding, and another every four. There are eight, which don't
  always settle it. After 32 seconds your breath runs out, and that counts as letting go.
- A hint that's heard clearly is true, and rules out the cards that it doesn't fit. One that's half heard
  is right three times in four, and triples the odds of the cards that it fits.
- A new favorite jumps to the top as its hint comes, and the other cards slide. Cards that tie stay in
  alphabetical order. A chance is only shown as 0% or 100% if it's certain.
- The right name earns 100 charm, and a wrong one costs from 10 to 100, depending on who's listening.
  Awkwardness grows ever faster from 0 to 100, and comes off either way.

### Holding and clicking

- You hold with a mouse's main button, whatever its others are doing, or with a finger or a key. The space
  bar holds unless another control has the focus, and clicking a topic, the sound or the help doesn't
  take the focus.
- Whenever the button offers a name, letting go says that name at that moment, even after a mere tap.
  Only what took hold can let go.
- A canceled touch, leaving the window or opening the help only pauses the introduction.
- You can also play by *clicks*. One starts a hold, the button reads "Click again to say", and the next
  lets go. Some tools send such a click, with no press before it. The click that a browser sends after a
  press of a mouse, finger or key never starts or ends a hold.
- The help has a switch, "Click to stall, click again to say", which is off at first. While it's on, the
  button asks for clicks, and each press by mouse, finger, key or tool is one click when it's released,
  unless it was interrupted. While it's off, the verdict for letting go before the first hint points to
  the help.
- The same party, held for the same times, gives the same names and charm however you work the button.
- A double click is forgiven for half a second after the screen changes. While guests walk in, the button
  keeps its waiting words and look, and a tap or a click on it does nothing. As the report arrives,
  "Another evening" does nothing. After the help closes, no click or tap reaches what lay under it, though
  keys work at once unless the switch makes them clicks. A press of the hold button that outlasts the
  half second becomes a hold.

### Leading questions

- An evening has three questions, and an introduction can have one. They cost no charm, and unused ones
  earn none. A question is only spent when it's answered.
- You can choose Job, Pet, School or Hobby before the hold, during it or in a pause, and it's marked as
  waiting. Until the answer comes, another topic changes the question, and the same one takes it back.
  Choosing never moves a card, changes the stranger, or starts, ends or pauses a hold. The next guest
  begins with no question waiting.
- A topic can't be chosen if all the cards that aren't ruled out agree on it. None can while guests walk
  in, once the name is said, after this introduction's answer or eighth hint, or with no questions left.
- You choose by a click, a tap, a second finger or the keys 1 to 4. A key that's held down chooses once,
  and the keys do nothing while the help is open.
- The mouse or finger that's holding can choose by resting on a topic for 0.4 seconds. That chooses once,
  until it slides off. Drifting more than 16 pixels starts the wait again, so even a slow pass chooses
  nothing. Lifting there lets go, as it does anywhere.
- During the hold you ask the question in place of a compliment. Once it's answered, it stays in your
  bubble until the next compliment is due.
- The answer is the next hint, at that hint's usual time, and nothing of it shows before. It's always true
  and heard clearly, gives the stranger's one fact on the topic, and rules out every card without that
  fact. The remaining hints follow in order, even if they now tell nothing new. There are still eight in
  all, so the last is never heard.

### The report

- "Seconds stalled" adds up the holds, and then rounds down once.
- "One more hint" means letting go at the moment when the next hint would have come, and "Luck aside" is
  what that was worth on the odds. They and the chart go by what would really have come next. If a
  question was waiting, that's its answer, which the chart marks as it does any answer.
- Where a question was answered, its row names the topic, and the closer look has "Your question". That
  gives the name and charm of letting go at the same moment without it. It also gives each topic's chance
  of putting the right name on top, going only by the hints before the answer, and rounded as a card's is.

### Coming back

- The browser keeps your choice of sound, the switch, and your best score from the moment that the fifth
  name is said. A replayed party counts toward the best score.
- It also keeps one evening, that of the tab that was last opened or played in. Reloading, or opening the
  page later, brings back the same party and guest, the names, the charm and the questions left. If that
  guest's name had been said, the verdict is showing. Reloads between guests change neither the report
  nor the best score.
- An introduction that was under way comes back paused, with its time, its hints and its question, waiting
  or answered. A page that's killed in mid-hold comes back at the hold's last whole second.
- A notice says "You slip back in. Nobody noticed." There's none if you had done nothing yet, or had only
  chosen a topic and taken it back.
- The evening comes back with no invitation, with one to the same party, or with a smudged one, whose
  notice shows first. An invitation to another party starts that party, and drops the kept evening.
- Opening the report ends the evening. After that, an invitation deals its party from the start, and a
  plain address deals a fresh one. The evening that "Another evening" begins is kept like any other.
- If an older page's evening has moved on or ended elsewhere, returning to it by a tab, Back or Forward
  does what a reload would, before anything can be played. So until another party begins, nothing takes
  back a name, a hint or an answer, or reopens an ended evening. A window that stays in view follows
  along in silence, and a page that's showing its report keeps it.
- If what was kept can't be read, or no way of playing leads to it, a load begins a new evening. If the
  browser won't keep the evening, nothing is said, each page goes on with its own, and the next load
  begins a new one.
- A kept evening can never stop the page from loading, or lose the best score, the sound or the switch.
  If there's no room to save one of those, the evening is dropped to make some.

### Small screens and notices

- From 320 by 568 and 568 by 320 up, the topics, the count of questions, the hold button and the top card
  are in view together. Where cards show bare icons, each column is headed by its topic.
- From 320 pixels up, every figure in the report stays in view and on one line with its sign, with or
  without a scroll bar.
- A notice has a contrast of at least 4.5 to 1. At the party it lies over the picture, and never over a
  button or a card. Only the newest shows there, and an older one waits behind it.

## Limits

- Stet's pages are experimental, and this one has only been tried in Chromium. Nobody has tried a real
  phone or voice control program, or listened to the sound.
- Loading another party's invitation drops the kept evening, even in an old tab.
- Once another party has begun in the browser, as it does by "Another evening" or a plain address after a
  report, an open tab goes on with its own evening, even if that had moved on or ended elsewhere. Its
  report doesn't end the other party's evening. If its own party is begun again, the tab joins that evening.
- A browser that's killed can lose what was last saved, including a new best score.
- The page can't be sure what pressed the button. With the switch off, a tool that sends a whole press and
  release, as Chromium's accessibility interface does for voice control, says a name at once.
- At 568 by 320, the stranger's name tag can cover the end of a reply.
- The chart's titles are dim in a dark high-contrast theme.

## What's proved

These hold for the code in site/src/rules, for every party and way of playing, unless it panics. Working
out a release is proved never to panic, but dealing and the report's figures aren't.

- **Names are ranked only by the hints shown so far.** Hints come at their times, every card starts level,
  and each hint or answer rules out or triples as the rules say. The book has each name once, likeliest
  first and ties alphabetical, whoever the stranger is.
- **A ruled-out name never returns.** No move takes back a hint, so the name stays at 0% and is never said.
- **The name spoken is the one on top at release.** It's the name that the rules give the button to show,
  and no later move changes it.
- **The stranger's identity is fixed before the first hint.** No move changes a stranger, a book or the
  hints that were dealt. The stranger is in the book, no hint rules them out, and their name is never
  called wrong.
- **Time passes only while the button is held,** and only for the introduction that's under way. A name is
  said only when the breath runs out or whatever took hold lets go, and letting go says one just when the
  rules offer it. While guests walk in, none is offered and a click can't take hold. Just after the help,
  the same goes for everything but a key.
- **The evening goes in order.** The next guest comes only after a name, the report only after all five,
  and another evening only once the report has arrived and settled.
- **A chance is 0% or 100% just when it's certain,** and otherwise is the nearest percent from 1 to 99. A
  name that's said at 100% is right.
- **A right name never loses charm, and a wrong one always does.** Each brings the charm that the rules
  give, less an awkwardness that goes from 0 to 100, rises every second, and rises more in each four
  seconds than in the four before. Only an evening with all five names has a score, which is their sum.
- **An answer is true, and never shows early.** It comes as the next hint, and moves the others one place
  later. A topic can be chosen just when the rules say so, and choosing moves no card, passes no time,
  spends nothing and leaves the hold alone. An evening has at most three answers, and an introduction one.
  The questions left are three less the answers, and one that isn't answered changes no hint, name or charm.
- **"Seconds stalled", "One more hint" and "Your question" are as the rules say,** and the chart's bars are
  what letting go would really have brought after each number of hints. Waiting gains charm just when it
  would have put a wrong name right, and a topic's chance is 100% only if it's certain.
- **"Luck aside" goes only by what you knew.** It's the mean gain over each stranger and each hint that
  might come next, to the nearest point, and never favors waiting once only one card is left. Which hints
  might come next, and with what odds they're dealt, is only tested.
- **An evening comes back just as it was** from its *bookmark*, which holds the party's number and what
  you did. A load begins there with nothing held, unless the invitation is to another party or no way of
  playing leads to the bookmark, and then a new evening begins. Once a bookmark has been read, loading it
  can't panic, except in the dealing.
- **An open page catches up just when it finds something new for its party,** which is a good bookmark or
  the evening's end. It then has that evening or a new one, with nothing held, and that's just what a
  reload would give unless the address invites it to another party. A report never catches up, and nor
  does a page that last found nothing kept.

The claims at the top of site/src/app.stet cover all of the page's code, including any that's added
later. They assume Stet's experimental model of pages.

- An evening is only dealt or brought back as the page loads or catches up, or dealt after the report. So
  no view can learn a stranger, a hint or an answer early by dealing again or playing on in a copy.
- Taking hold, letting go, choosing, going on and saving your place each come after a check that found
  nothing to catch up with.
- Except when a bookmark is played again, time passes only in the task that runs during a hold, by at
  most half a second at once. Letting go goes through `lift_key`, `lift_pointer` or `click`, and choosing
  through `Play.choose`.

The page's `Play` is one private var in game.stet. Code in that file could overwrite it with an older
copy, and no claim would notice. None does.

## What's only tested

- **Nothing proves that you come back to your latest place.** Saving, reading back, the best score, the
  invitation and noticing that you've returned are tested by examples, with storage that's full, refused
  or holds 5 MB of nonsense. An evening with nine reloads is compared with one without, and sixty random
  turns among three tabs with one tab that's reloaded. A script goes Back and Forward to live pages.
- **No claim says what the page draws.** Random evenings are compared with a ranking that's worked out
  from the screen alone, with really waiting for the next hint, and with the same evening without
  questions. The meter, the totals, the headline and the chart are read back in examples.
- **No claim says which press runs which code, or how fast the clock goes.** Tests hold and choose by
  mouse, finger, key and click, with the switch on and off, and time each half second. Scripts try every
  order of two mouse buttons, 15 ways of pressing, and Chromium's accessibility interface.
- **The odds are tested over many parties.** A card's chance is true to within a point over 10,000, and a
  topic's to within two over 2,000. Strangers, subjects and mishearings come with the odds that the rules
  assume. "Luck aside" is compared with every way that a wait could have gone, and agrees with 80,000 real
  waits to half a point. Being sure enough beats both blurting and waiting to be certain.
- **A party's number deals what it always has.** The hints, names and charm of 500 parties are compared
  with a record, and evenings with questions with a plain model. Tests also check the exact awkwardness,
  that a book's cards differ, and that no subject comes up twice.
- **The layout is measured in Chromium.** The topics are checked at 28 sizes, the report's figures at 19
  widths, and the notices for their contrast and position.
- **The sound is only tested to play without an error,** and nothing checks that a stranger's remark suits
  its facts.

## The code

| In site/src | What it holds |
|-|-|
| rules/ | The game itself, with no vars or views. `Play`, in play.stet, is all that the page can do to it. |
| app.stet | The page, and the claims that cover all of it. |
| game.stet | The one `Play`, and the moves, the clock and the catching up that change it. |
| keeping.stet, saved.stet | When the place and the best score are saved, and how. |
| invitation.stet, arrival.stet | The party in the address, and the notices that greet you. |
| play/, report/ | The two screens. play/presses.stet tells a hold from a click. |
| words/, art/ | What's said, and the people and the room. |

Tests sit beside what they check, and the page's tests share the helpers in hands.tests and
playing.tests, which also describes party 2. The scripts in test/ are JavaScript, since a page test
can't read a color, refuse the clipboard or all storage, go back to a live page, use the accessibility
interface or press two mouse buttons. They share test/support/playing.mjs. Keep spec functions and the
tests' models apart from the code that they check, even where they look alike.

The page uses Stet's look, icons, dialog, tabs, toasts and data table, and widgets/shortcuts for the keys
1 to 4. Shortcuts can't serve the hold, since they don't hear a key's release, and their key caps are
left out because they read the device's platform. There are no tooltips, since the only bare icons are
the usual ones for sound and help. The address book is a list and not a data table, because its cards
slide past each other and only the hints may sort it. The names behind the chart's bars are a list too,
since each is one sentence.
