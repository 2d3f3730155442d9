# Reviews

## 2027-01-08, at 1811cf0

Two bugs, both on the page. None was found in the rules.

### What was tried

All of it was on the built site, in Chromium. No real phone, screen reader or voice control was tried.

- 90 random evenings by key, mouse, finger and bare click, with questions, pauses and some 700
  reloads. The cards, the names, the charm and the report's figures, with its bars, "Luck aside" and
  "Your question", agreed with a model that was written apart from the code. Eight more evenings were
  cut short by a simulated touch that did nothing. In the four that were traced, it never reached the page.
- A reload in mid-hold on the real clock, two tabs, the Back button, and killing the browser.
- Full storage at the fifth name, a damaged best score, and 17 odd invitations.
- Double clicks, resting on a topic, running out of breath, and keys with the help or a notice open.
- The party at 257 sizes from 320 pixels up, and the reports of 25 parties at ten widths.

### Bugs

**1. The Back button takes back names that were said, and playing on then erases them.**

- Input, all in one tab: open `?party=2`, let go at 13.5 s, and go on. Open the plain address, where
  the evening comes back. Let go at 9.5 s and at 17.5 s, going on each time, so that your ex is
  listening and the charm is 226. Press the browser's Back button.
- Right answer: your ex, and 226 charm. README.md says that opening the page later brings back the
  same guest and the names that were said, that this holds with an invitation to the same party, and
  that a name can't be changed afterward. Its exception is for another tab that's still open.
- What it did: Aunt Prudence is listening again, with 76 charm, no hints and no notice. A tap says a
  second name for her guest, for −30. A reload then has 46 charm, and the two right names are gone.
- Back also reopens an evening that the report has ended. Go to the fifth guest at `?party=2`, finish
  at the plain address, open the report and press Back. The fifth name can be said again, for a second
  report.

**2. On a narrow phone, the report breaks a charm figure across two lines.**

- Input: at 320 by 568, open `?party=17`, tap through all five guests, and open the report.
- Right answer: the Ambassador's row reads −100 and, with one more hint, −101. README.md names phones
  from 320 pixels.
- What it did: beside Blair Tuppence they read "−10" over "0", and "−10" over "1". Party 12's +100
  breaks too. It took a long name, and wasn't seen from 344 pixels up. In a desktop window of 320
  pixels, which has a scroll bar, party 2's first row reads "−1" over "0".

### For the owner to decide

README.md allows these, or names the gap. The first three lose progress with no warning.

- **Should an older tab overwrite a later place in the same evening?** Leave `?party=2` at the second
  guest, open the link again in a new tab, as a chat app would, and play to the fifth. Choose a topic
  in the first tab. The second tab now reloads at the second guest, and three names are gone.
- **Should a tab that's only loaded drop the evening that's being played?** Play a guest at
  `?party=3`, and reload an old tab at `?party=2`, as a phone does when you switch to it. Party 3 then
  reloads from its start. Opening an old tab's report does the same to a new evening at the same party.
- **Should the evening and the best score outlast a browser that's killed?** Play party 2 to its
  report, for a first best score of 201, and three guests of another evening. Kill the whole browser
  3 s later. It came back at party 2's fourth verdict, with no best score. A browser can take up to a
  minute to write what a page saves, and that's about a whole evening.
- **Should a smudged invitation say "this is a different party" when your own evening comes back?**
  With party 2 kept, `?party=2.0` says so, and brings back party 2.

## 2027-01-08, second review, at 95614e2

Two more bugs, both on the page. The code hasn't changed since the review above, so its bugs and
questions are still open.

### What was tried

This looked where the first review didn't. The page was the built site, in Chromium 156. No real phone,
screen reader, voice control program or other browser was tried.

- Playing through the browser's accessibility interface, which is how voice control presses a button.
- All 999,999 parties, each dealt and played once with questions, as far as the report's figures. None
  panicked. That was the rules' native code, and not the page's JavaScript.
- 349 different speech bubbles from 45 parties, each at nine sizes. No hint was cut off or covered.
- Dark mode, high contrast, large default text, and where the page is scrolled to after a change of screen.
- A pen, the number pad, other keyboard layouts, Tab in the help and in a hold, and closing the help.
- The site in a folder, and invitations with other parameters, through "Challenge a friend", "Another
  evening" and a reload.
- A processor slowed 6 and 20 times, and finishing a worse evening on a page that the Back button
  brought back. The best score and the saved choice of sound survived.

### Bugs

**1. A click from the browser's accessibility interface says a name at once, so that player can't stall.**

- Input: open `?party=2`, and give the hold button its accessibility default action, once.
- Right answer: a hold begins, and the button reads "Click again to say". A second click 13.5 s later
  says Drew Mulberry, for +76. The help says "With voice control, or another tool that only clicks, click
  the button once to stall and again to say the name", and README.md promises the same names and charm
  by click.
- What it did: the first click said Blair Tuppence, for −10, with "You let go before the first hint. Keep
  holding next time." So did every guest's first click, with that book's top name. The report had 0 of 5
  right, 0 seconds stalled and −260 charm.
- README.md takes it that voice control sends a click with no press before it. Here Chromium sent
  `pointerdown`, `mousedown`, `pointerup`, `mouseup` and `click`, as a mouse's. A script's `click()`, like
  the tests' bare click, does start a hold, and the accessibility click then can't end it.
- To see it without voice control, make an extension whose manifest has `"automation": {"desktop": true}`
  and a service worker. Start headless Chromium with `--load-extension=DIR`,
  `--allowlisted-extension-id=ID` and `--force-renderer-accessibility`. In the worker, find the button
  under `chrome.automation.getDesktop`, and call its `doDefault()`.

**2. On the smallest phone on its side, the stranger's name tag covers the end of their reply.** It's only
cosmetic.

- Input: at 568 by 320, open `?party=8`, tap the button, and wait for the verdict.
- Right answer: "It's Wren Appleby. It's on the mug that you gave me." README.md names that size.
- What it did: the bubble ends at "It's on the mug that you". Nine replies to a wrong name were covered
  like this, and none at the other sizes.

### For the owner to decide

- **Should a double tap on "Back to the party" say a name?** At 390 by 664, open `?party=2` and the help,
  scroll to its end, and tap that button twice. The second tap lands on the hold button, and says Blair
  Tuppence for −10, which can't be taken back. It happened at all four phone sizes that were tried.
  README.md allows it, though a double click on "Next guest" or "Read the report" is forgiven.
- **Should the chart be readable in a dark high-contrast theme?** With forced colors, its two titles and
  "Answer" are nearly black on black. The rest of the game can be read, and README.md promises nothing here.
