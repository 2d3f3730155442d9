# This Is My Dear Friend

A one-button party game. You have five dear friends to introduce, and you've forgotten who they are.

**Hold** the button, or the space bar, to stall with ever more desperate compliments. Every four
seconds the stranger drops a hint about a job, a pet, a school or a hobby, and the cards in your
address book rise and fall. **Let go** to blurt out the top name. At the end, the evening's report
sets each release beside what one more hint would have brought, both as it turned out and on the odds.

It's HTML and SVG, written in Stet. Stet's pages are experimental, and this one has only been tried in
Chromium. It needs Node 22.15 or later.

    stet run --watch    # serves it, and prints its address
    stet prove          # proves the claims
    stet test           # runs the tests, some of them in Chromium
    stet release        # writes the site to site/dist

## The rules

The brief in SPEC.md is loose, so these were decided here.

- A hint that's heard clearly is true, and rules out the cards that it doesn't fit. One that's half
  heard is right three times in four, and triples the odds of the cards that it fits.
- Cards that tie stay in alphabetical order. A chance is only shown as 0% or 100% if it's certain.
- The right name earns 100 charm. A wrong one costs from 10 to 100, depending on who's listening.
  Awkwardness grows ever faster from 0 to 100, and comes off either way.
- There are eight hints, which don't always settle it. After 32 seconds your breath runs out, and
  that counts as letting go.
- A tap is a release too, except in the half second when new guests walk in. A canceled touch,
  leaving the window or opening the help only pauses the introduction.
- "One more hint" means letting go at the moment when the next hint would have come.
- `?party=2` always deals the same evening, which is how "Challenge a friend" works. The browser keeps
  your best score and your choice of sound. A reload abandons the evening.

## What's proved

These hold for the code in site/src/rules, for every call that returns.

- **Names are ranked only by the hints shown so far.** Two introductions with the same book and the
  same hints so far have the same ranking, whoever the strangers are. It has each card once, and no
  card is above one that the hints give more weight.
- **A ruled-out name never returns.** It stays ruled out through every step of the evening, has a
  chance of 0%, and is never the name that's said.
- **The name spoken is the one on top at release,** and can't be changed afterward.
- **The stranger's identity is fixed before the first hint.** An introduction begins with its
  stranger chosen and no hint shown, and no step changes the stranger, the book or the hints to come.
- No hint is dealt that would rule out the stranger.
- Awkwardness never falls, and is higher after each further second of holding.
- A right name never loses charm, and a wrong one always does.
- The wait in the report is a later release in the same encounter, with exactly one more hint. There
  is one unless all eight hints were heard.

## What's only tested

- Which hints have come by a given moment, and which cards a hint rules out or favors. The claims
  above take these as given.
- The exact percentages and scores, and the order of ties.
- That the percentages are true odds, that the report's "on average" figure is the real average, and
  that being sure enough beats both blurting and waiting to be certain. Each is measured over hundreds
  of parties.
- All that the page draws and handles: the book, the meter, the report and its chart, holds by mouse,
  key and finger, interruptions, saving, and the layout at a phone's and a laptop's size.
- The sound is only tested to play without an error. Nobody has listened to it.

## The code

In site/src, rules/ has no vars or views, game.stet has the state, words/ has the script, art/ draws the
people and the room, and play/ and report/ are the two screens.

It uses Stet's look, icons, dialog, tabs, toasts and data table. It leaves out widgets/shortcuts, which
hears a key's press but not its release, and widgets/tooltips, since the only two bare icons are the
usual ones for sound and help. The address book is a list and not a data table, because its cards have
to slide past each other, and only the hints may sort it.
