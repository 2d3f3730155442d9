# This Is My Dear Friend

A party game. You have five dear friends to introduce, and you've forgotten who they are.

**Hold** the button, or the space bar, to stall with ever more desperate compliments. Every four
seconds the stranger drops a hint about a job, a pet, a school or a hobby, and the cards in your
address book rise and fall. Three times in an evening you can **ask** a leading question, to steer the
next hint. **Let go** to blurt out the top name. At the end, the evening's report sets each release
beside what one more hint would have brought, both as it turned out and on the odds.

It's HTML and SVG, written in Stet. Stet's pages are experimental, and this one has only been tried in
Chromium. It needs Node 22.15 or later.

    stet run --watch    # serves it, and prints its address
    stet prove          # proves the claims
    stet test           # runs the tests, some of them in Chromium
    stet test --scripts # also runs test/, which drives the built site in Chromium
    stet release        # writes the site to site/dist

## The rules

The brief in SPEC.md is loose, so these were decided here.

- A hint that's heard clearly is true, and rules out the cards that it doesn't fit. One that's half
  heard is right three times in four, and triples the odds of the cards that it fits.
- Cards that tie stay in alphabetical order. A chance is only shown as 0% or 100% if it's certain.
- The new favorite jumps to the top the moment that its hint comes, and the other cards slide.
- The right name earns 100 charm. A wrong one costs from 10 to 100, depending on who's listening.
  Awkwardness grows ever faster from 0 to 100, and comes off either way.
- There are eight hints, which don't always settle it. After 32 seconds your breath runs out, and
  that counts as letting go.
- Whenever the button offers a name, letting go says that name, at that moment.
- A tap is a release too, except in the half second when new guests walk in. The button keeps its
  waiting words and look until then, and a press that outlasts it becomes a hold.
- For half a second after the help closes, a click or a tap does nothing to what lay under it. A press of
  the hold button that outlasts that becomes a hold. Keys don't wait, unless the switch makes them clicks.
- A canceled touch, leaving the window or opening the help only pauses the introduction.
- The same party, held for the same times, gives the same names and charm by mouse, finger, key or
  click, and with the help's switch on or off.
- Only a mouse's main button holds and lets go, whatever its others are doing.
- A *bare click*, with no press before it, as some tools send, starts a hold, and the next such
  click lets go. Meanwhile the button reads "Click again to say". It's a hold like any other, and only
  what took hold can let go. While guests walk in, such a click does nothing. The click that follows
  a press of a mouse, finger or key never starts or ends a hold.
- The help has a switch, "Click to stall, click again to say", which is off at first. While it's on, each
  press and release of the hold button by mouse, finger, key or tool is one bare click. That counts at
  the release, unless the press was interrupted, and the button asks for a click in place of a hold.
  While it's off, the verdict for letting go before the first hint points to the help.
- The space bar holds the button unless another control has the focus. Clicking the sound or the
  help doesn't take the focus.
- "Another evening" does nothing in the report's first half second, to forgive a double click.
- "Seconds stalled" adds up the holds, and then rounds down once.
- Every figure in the report stays on one line with its sign, and in view, from 320 pixels up, with or
  without a scroll bar.
- "One more hint" means letting go at the moment when the next hint would have come.
- `?party=2` always deals the same evening, which is how "Challenge a friend" works. The browser keeps
  your choice of sound, the switch, and your best score from the moment that the fifth name is said. A
  replayed party counts as a best score too.
- If the address has a `party` that's empty, or isn't a number from 1 to 999999, it counts as no
  invitation, and a notice says "That invitation is too smudged to read." "Another evening" drops an
  invitation from the address, good or smudged.
- A notice has a contrast of at least 4.5 to 1. At the party it lies over the picture, and never over
  a button or a card. Only the newest shows there, and an older one waits behind it.

### Leading questions

- An evening has three questions, and an introduction can have one. They cost no charm, and unused
  ones earn none. A question is only spent when it's answered.
- Choose Job, Pet, School or Hobby before the hold, during it or in a pause. It's marked as waiting.
  Until the answer comes, another topic changes the question, and the same one takes it back. None of
  that moves a card or changes the stranger, and the next guest begins with none waiting.
- During the hold you ask it in place of a compliment. Once it's answered, it stays in your bubble
  until the next compliment is due.
- A topic can't be chosen if all the cards that aren't ruled out agree on it. None can while guests
  walk in, once the name is said, after this introduction's answer, after the eighth hint, or with no
  questions left.
- The answer comes as the next hint, at that hint's usual time, and nothing of it shows before. It's
  always true and heard clearly, gives the stranger's one fact on that topic, and rules out every
  card without that fact.
- The hints that were still to come follow in the same order, each one place later, even if they now
  tell nothing new. There are still eight in all, so the last is never heard. With no question
  answered, a party goes just as it did before there were questions.
- Choose by a click, a tap, a second finger, a bare click, or the keys 1 to 4. The keys do nothing
  while the help is open, and one that's held down chooses once.
- The mouse or finger that's holding can slide onto a topic, and rest there for 0.4 s. That chooses it
  once, until it slides off. Drifting more than 16 pixels starts the 0.4 s again, so even a slow pass
  chooses nothing. Lifting there lets go as it does anywhere.
- Choosing never starts, ends or pauses a hold, and a click or a tap on a topic doesn't take the focus.
- From 320 by 568 and 568 by 320 up, the topics, the count of questions, the hold button and the top
  card are in view together. Where cards show bare icons, each column is headed by its topic.
- "One more hint", the chart and "Luck aside" go by what would really have come next. If a question
  was waiting at the release, that's its answer, and the chart marks its place as it does any answer's.
- Where a question was answered, the introduction's row names its topic, and the closer look has "Your
  question". That gives the name and charm that letting go at the same moment would have brought
  without it. For each topic, it also gives the chance that asking it then would have put the right
  name on top, going only by the hints before the answer, and rounded as a card's chance is.

### Keeping your place

- Reloading, or opening the page later in the same browser, brings back the same party at the same
  guest, with the names that were said, the charm and the questions left. If that guest's name had
  been said, its verdict is showing.
- An introduction that was under way comes back paused, with its time, its hints and its question,
  whether that was waiting or answered. So a reload takes back no hint, awkwardness or answer. A page
  that's killed in mid-hold comes back at the hold's last whole second.
- A notice says "You slip back in. Nobody noticed." There's none if the player had done nothing yet,
  or had only chosen a topic and taken it back.
- The evening comes back with no invitation, with one to the same party, or with a smudged one. The
  smudged one's notice shows first, and then the other. An invitation to another party starts that
  party, and the old evening is dropped.
- Opening the report ends the evening. After that, an invitation deals its party from the start, and
  a plain address deals a fresh one. The evening that "Another evening" begins is kept like any other.
- Returning to a page, by a tab, Back or Forward, does what a reload would if its evening has moved on
  or ended elsewhere in the browser. That happens before anything can be played there. A window that
  stays in view follows along, in silence. A page that's showing its report keeps it.
- So until another party begins, no tab, Back or Forward takes back a name, a hint or an answer, or
  reopens an ended evening.
- A browser keeps one evening, that of the tab that was last opened or played in. If that's at another
  party, an open tab goes on with its own, and its report doesn't end the other's evening.
- If what was kept can't be read, or no way of playing leads to it, a load begins a new evening. If the
  browser won't keep the evening, nothing is said, each page goes on with its own, and the next load
  begins a new one.
- An evening with reloads between its guests ends with the same report and best score as without.
- Nothing that's kept of an evening can stop the page from loading, or lose the best score, the choice
  of sound or the switch. If there's no room to save one of those, the kept evening is dropped to make some.

### Limits

- Once another party has begun in the browser, an open tab goes on with its own evening, even if that
  had moved on or ended elsewhere. "Another evening" begins another party, and so does a plain address
  after a report. If the tab's own party is then begun again, the tab joins that evening.
- The page can't be sure what pressed the button. With the switch off, a tool that sends a whole press
  and release, as Chromium's accessibility interface does for voice control, says a name at once.
- Loading another party's invitation drops the kept evening, even in an old tab.
- A browser that's killed can lose what was last saved, including a new best score.
- At 568 by 320, the stranger's name tag can cover the end of a reply.
- The chart's titles are dim in a dark high-contrast theme.

## What's proved

These hold for the rules' code, in site/src/rules, unless it panics. The page that's built on it is
mostly only tested, as "Where the proofs stop" explains.

The brief's four rules:

- **Names are ranked only by the hints shown so far.** The first hint comes after one second of
  holding, and another every four. Every card starts level. A clear hint rules out the cards that
  have neither of its two facts, and a half-heard one triples the odds of those that have one. An
  answer rules out those without its fact. The book has each card once, likeliest first and ties
  alphabetical, whoever the stranger is.
- **A ruled-out name never returns.** No move takes back a hint, so the name stays ruled out, has a
  chance of 0%, and is never said.
- **The name spoken is the one on top at release,** and no later move changes it. It's also the name
  that the rules give the button to show.
- **The stranger's identity is fixed before the first hint.** An evening begins with its five
  strangers chosen and no hint shown. No move changes a stranger, a book or the hints that were dealt.

Holding, chances and charm:

- A move changes only the introduction that's under way, and time passes only while the button is held.
- A name is said in just two ways: the breath runs out, or whatever holds the button lets go.
- Letting go says a name just when the rules offer one, with no more time passing. While guests walk
  in, none is offered, and a bare click can't start a hold. Just after the help closes, the same
  goes for everything but a key.
- The next guest comes only after a name, the report only after all five, and another evening only
  after the report.
- Every book is alphabetical and has no name twice. The stranger is in it, no hint rules them out, and
  their name is never called wrong.
- A chance is 0% just when that card is ruled out, and 100% just when all the others are. A name
  that's said at 100% is right. Any other chance is the nearest percent from 1 to 99.
- A release earns 100 charm or loses that listener's 10 to 100, less the awkwardness. A right name
  never loses charm, and a wrong one always does.
- Awkwardness goes from 0 to 100, rises with each second, and rises more in each four seconds than
  in the four before.
- Only an evening with all five names has a score that can count as your best. It's the sum of their
  charm. The totals on screen are added up separately, and they and keeping the best are only tested.

Questions:

- An answer is always true, and isn't shown before it's due. It's the next hint, gives the stranger's
  fact on the topic that was waiting, and moves the other hints one place later.
- Choosing, changing or taking back a question moves no card. Nor does it spend a question, pass
  time, or start, end or pause a hold. A topic can be chosen just when "Leading questions" says so.
- No evening has more than three answers, and no introduction more than one. The count of questions
  left is three less the answers.
- A question that isn't answered changes neither the hints that are shown, the name nor the charm.

The report:

- "Seconds stalled" is the total of the holds, rounded down.
- "One more hint" is what letting go at the very moment of the next hint would have brought, unless all
  eight were heard. If a question was waiting, that hint is its answer. The gain is the difference in
  charm, and is positive just when waiting would have put a wrong name right.
- The chart's bars are what letting go would really have brought after each number of hints.
- "Luck aside" goes only by what the player knew. It's the mean gain over each stranger and each hint
  that might come next, to the nearest point, and never favors waiting once only one card is left.
  Which hints might come next, and that they're dealt with those odds, are only tested.
- "Your question" has figures just when one was answered. Its name and charm are those of the same
  moment with no question. A topic's chance is how likely its answer was to put the right name on top,
  going only by the hints before it. That's rounded as a card's chance is, and is 100% only if certain.

Keeping your place, which is done with a *bookmark* of the party's number and what the player did:

- An evening comes back from its bookmark just as it was when the bookmark was made, with the same
  guest, time, hints, questions, names and charm. A bookmark that no way of playing leads to is refused.
- With a good bookmark, play begins at that evening with nothing held, unless the invitation is to
  another party. Otherwise a new evening begins, at the invitation's party if there is one.
- When an open page checks, it catches up just if the browser holds something new for its party, which
  is a good bookmark or the evening's end. It then has that bookmark's evening or a new one, with nothing
  held. A report never catches up, and nor does a page that last found nothing kept.
- Once a bookmark has been read as the page loads, bringing it back can't panic, except in the dealing,
  as a new evening could.

A few claims cover all of the page's code too, including any that's added later:

- A new evening is only dealt as the page loads or catches up, or after the report. An old one is only
  brought back as the page loads or catches up, by playing its moves again.
- Taking hold, letting go, choosing, going on and saving your place each come after a check that found
  nothing to catch up with.
- Apart from that, time passes only in the task that runs during a hold, by at most half a second at
  once. Letting go always goes through `lift_key`, `lift_pointer` or `click`, and choosing a
  question through `Play.choose`, which keeps the count.
- So no view can find out a stranger, a hint or an answer early by dealing the party again, or by
  playing on in a copy.

### Where the proofs stop

- **Nothing proves that you come back to your latest place.** Saving the bookmark, reading it back,
  remembering what was last read, noticing that you've returned and reading the invitation are only
  tested. "Limits" says when an earlier place can still come back.
- No claim can say what the page draws, such as the button's name or the chart's lines, or which press
  runs which code. Both are only tested. So are the clock's speed, the half second that guests take
  to walk in, the one after the help and what it does to the other controls, and that only a real
  release calls those three functions.
- The page's state is one private var in game.stet. Code in that file could still overwrite it with
  a copy that it had kept, and no claim would notice. Nothing does.
- Working out a release is proved never to panic, but dealing and the report's figures aren't.
- The claims on the page assume Stet's model of pages, which is experimental.

## What's only tested

- That the page draws what the rules give it. Four evenings are played at random, with stray keys
  and interruptions, and the order, the chances, the button and the name that's said are compared with
  a ranking that's worked out from the screen alone. In four more, the report's wait is compared with
  really waiting. In three more, questions are chosen at random, beside the same evening with none.
- That 500 parties with no question give the hints, names and charm that they gave before there were
  questions. Evenings with questions are also compared with a plain model.
- That a topic's chance is true odds, to within two points over 2,000 parties.
- That the percentages are true odds, to within a point over 10,000 parties, and that strangers,
  subjects and mishearings are dealt with the odds that the rules assume.
- That "Luck aside" is the real average. It's compared with every way that a wait could
  have gone, to within its rounding, with a question waiting, answered or never asked. Over 80,000
  real waits with no question, the means agree to half a point, and to two points for any one number
  of hints.
- That being sure enough beats both blurting and waiting to be certain, over 300 parties.
- The exact awkwardness at each second, the evening's other totals, that a book's cards have different
  facts, and that no subject comes up twice.
- The rest of the page, by examples: the meter, the report and its chart, holds by mouse, key,
  finger and click, keys on other controls, the half second after a change of screen or the help,
  saving from one tab or two, smudged invitations, keeping the page's path, and the layout and the top
  card's place on phones from 320 pixels and on a laptop.
- Choosing a topic by click, tap, second finger, key and resting, the question that's asked aloud,
  what the report shows of it, and that the topics are in view, at 28 sizes.
- That the browser keeps the bookmark and gives it back: at each verdict and guest, in mid-hold, by each
  kind of address and with two tabs, and that the report ends it. One evening with nine reloads is
  compared with the same evening without, by its report and its best score.
- That an older page catches up. Sixty random turns among three tabs are compared with one tab that's
  reloaded, and a script in test/ goes Back and Forward to pages that Chromium has kept alive.
- That unreadable text, up to 5 MB of it, begins a new evening and leaves the best score and the sound
  alone, and that the game plays when storage is full or refused. No real phone has been tried.
- That the report's figures are whole and in view, for seven evenings at 19 widths.
- The notices' contrast and place, and every order of two mouse buttons, by the scripts in test/.
- That each press and release is one click while the switch is on, and that the same holds then bring
  the same names and charm. A script tries 15 ways of pressing, and Chromium's own accessibility
  interface. No real voice control has been tried.
- The sound is only tested to play without an error. Nobody has listened to it, and nothing checks
  that a stranger's remark suits its facts.

## The code

In site/src, rules/ has no vars or views, game.stet has the state, words/ has the script, art/ draws the
people and the room, and play/ and report/ are the two screens. The state is one `Play`, from
rules/play.stet, and the page's own claims are at the top of app.stet. saved.stet keeps the best score,
the sound and the switch under one key, and the evening under another, as a `Bookmark` of what the player did,
or an `Ending` once the report is open.
The scripts in test/ are JavaScript, since a page test can't read a color, refuse the clipboard or all
storage, go back to a page that's still alive, use the accessibility interface, or press two mouse buttons.

It uses Stet's look, icons, dialog, tabs, toasts and data table, and widgets/shortcuts for the keys 1 to
4. That can't serve the hold, since it hears a key's press but not its release, and its key caps are left
out because they read the device's platform. It leaves out widgets/tooltips, since the only two buttons
that are bare icons are the usual ones for sound and help. The address book is a list and not a data table, because its cards have
to slide past each other, and only the hints may sort it. The names behind the chart's bars are a list
too, since each is one sentence.
