# Reviews

## 2027-01-08, at 1811cf0

Two bugs, both on the page. None was found in the rules.

### What was tried

All of it was on the built site, in Chromium. No real phone, screen reader or voice control was tried.

- 90 random evenings by key, mouse, finger and bare click, with questions, pauses and some 700
  reloads. The cards, the names, the charm and the report's figures, with its bars, "Luck aside" and
  "Your question", agreed with a model that was written apart from the code. Eight more evenings were
  cut short by a simulated touch that did nothing. In the four that were traced, it never reached the page.
- A reload in mid-hold on the real clock, two tabs, the Back button, and killing the browser.
- Full storage at the fifth name, a damaged best score, and 17 odd invitations.
- Double clicks, resting on a topic, running out of breath, and keys with the help or a notice open.
- The party at 257 sizes from 320 pixels up, and the reports of 25 parties at ten widths.

### Bugs

**1. The Back button takes back names that were said, and playing on then erases them.**

- Input, all in one tab: open `?party=2`, let go at 13.5 s, and go on. Open the plain address, where
  the evening comes back. Let go at 9.5 s and at 17.5 s, going on each time, so that your ex is
  listening and the charm is 226. Press the browser's Back button.
- Right answer: your ex, and 226 charm. README.md says that opening the page later brings back the
  same guest and the names that were said, that this holds with an invitation to the same party, and
  that a name can't be changed afterward. Its exception is for another tab that's still open.
- What it did: Aunt Prudence is listening again, with 76 charm, no hints and no notice. A tap says a
  second name for her guest, for −30. A reload then has 46 charm, and the two right names are gone.
- Back also reopens an evening that the report has ended. Go to the fifth guest at `?party=2`, finish
  at the plain address, open the report and press Back. The fifth name can be said again, for a second
  report.

**2. On a narrow phone, the report breaks a charm figure across two lines.**

- Input: at 320 by 568, open `?party=17`, tap through all five guests, and open the report.
- Right answer: the Ambassador's row reads −100 and, with one more hint, −101. README.md names phones
  from 320 pixels.
- What it did: beside Blair Tuppence they read "−10" over "0", and "−10" over "1". Party 12's +100
  breaks too. It took a long name, and wasn't seen from 344 pixels up. In a desktop window of 320
  pixels, which has a scroll bar, party 2's first row reads "−1" over "0".

### For the owner to decide

README.md allows these, or names the gap. The first three lose progress with no warning.

- **Should an older tab overwrite a later place in the same evening?** Leave `?party=2` at the second
  guest, open the link again in a new tab, as a chat app would, and play to the fifth. Choose a topic
  in the first tab. The second tab now reloads at the second guest, and three names are gone.
- **Should a tab that's only loaded drop the evening that's being played?** Play a guest at
  `?party=3`, and reload an old tab at `?party=2`, as a phone does when you switch to it. Party 3 then
  reloads from its start. Opening an old tab's report does the same to a new evening at the same party.
- **Should the evening and the best score outlast a browser that's killed?** Play party 2 to its
  report, for a first best score of 201, and three guests of another evening. Kill the whole browser
  3 s later. It came back at party 2's fourth verdict, with no best score. A browser can take up to a
  minute to write what a page saves, and that's about a whole evening.
- **Should a smudged invitation say "this is a different party" when your own evening comes back?**
  With party 2 kept, `?party=2.0` says so, and brings back party 2.
