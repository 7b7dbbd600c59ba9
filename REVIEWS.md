# Reviews

## 2027-01-09, of 35b7f79

One bug, which shows on two buttons. I found no way to break the brief's three rules.

I tried the built page in Chromium, with a pointer and keys: double clicks, drags, two tabs, a restart,
full storage, nights from two older builds, odd titles and minutes, the clocks going back, a five-page
printout, and 200 cards, where a move took at most half a second. In tests that I didn't commit, the
press matched pressing Start by hand on some 6,000 nights of up to 28 cards, and 300 nights of random
moves could be read back after every move.

Below, opening is at 06:00, and a card's minutes are given as make/check/undo.

### Bug: a press acts on other cards than those shown when the button went down

It happens if the clock ticks, or another tab moves a card, between pressing the button and letting
go. I saw (a) and (b) with a click of 150 ms while a rehearsal played, and with a longer one on the
real clock. The page says afterward what it did, and Take back mends it.

**(a) It starts a card that it said it wouldn't.** One engineer, and C1 20/10/10, C2 20/10/40 and C3
25/10/40, all waiting. At 04:45 the page says "C3, C1, and C2. This won't start C1 and C2". Press
"Start all that's ready" at 04:45, and let go at 04:46.

- Right: nothing starts, and the page says so. README.md promises that when the clock has just made
  the cards that it would start late.
- Seen: C1 is running and logged, and C3, the one card that she meant to start, is still waiting.

**(b) It defers a card that wasn't proposed.** One engineer, and C1 to C6, each 40/20/45, all waiting.
At 02:00 the page proposes C5 and C6. Press "Defer as proposed" at 02:00, and let go at 02:01.

- Right: nothing is deferred. README.md promises that if the clock changes the proposal just as it's
  pressed.
- Seen: C4, C5 and C6 are deferred.

**(c) It starts a card that wasn't named as ready.** In the ticket's five, start C1, so that the page
names C3 and C2. Press the button, verify C1 in a second tab, and let go.

- Right: nothing starts, and the page says so. The ticket asks for that if another tab changes which
  cards are ready just as she presses.
- Seen: C3, C2 and C4 are running.
- Likewise, I put another night in the browser's storage without the tab hearing of it. Its three ready
  cards were other changes, also numbered C1 to C3. A press on the five started them.

### For the owner to decide

1. **Should the press favor must-go cards?** In (b)'s night at 02:00, mark C6 must-go. The page proposes
   deferring C4 and C5, but the press starts C1 to C4, and C6 then needs an override. The page does say
   beforehand that it won't start C6, but not that the press uses up C6's time.
2. **May the clock alone bring a "Start by" forward?** It can while an undo is under way, which is a gap
   that README.md names. Four engineers, and C1 to C12, each 20 to make and 10 to check, with undos of 15,
   45, 60, 60, 30, 50, 5, 55, 55, 5, 45 and 15. C2 and C7 are on C1, C5 and C10 on C4, C11 on C8, and C12
   on C6. All but C12 are verified. Back out C11 at 03:20. At 03:35, C12 says "Start by 03:40". At 03:40
   it says "Start by 03:35", and needs an override. On other nights I saw it move by up to 9 minutes.
3. **Should Take back say what it will take back?** Press in the five, rename the night, and press Take
   back. The new name stays, and the three running changes go back to Waiting and leave the retreat.
4. **Should Take back outlast a reload?** It's grayed out after one, and after another tab so much as
   moves a rehearsal's clock. A mistaken press can then only be mended by backing out each card.
5. **Should a replaced night be kept?** Beginning or opening a night warns that it replaces this one, but
   doesn't say that changes are still running. Without a saved copy, the retreat and the log are gone.
6. **Should a base that's typed but not picked stop the form?** Type "C3" in "Builds on" and press Save.
   The form closes with no warning, and the card isn't built on C3.
7. **Should the printout give the opening's date?** If the opening is a day late by mistake, the screen
   shows its date. The paper says only "Opening is at 06:00".
8. **Should a double click on the press say "Nothing was started"?** In the example the first click starts
   C6, and the second puts that message above the first's.
9. **Is a proposal that's a card too large good enough past ten cards?** On 29 of 1,500 nights of 11 to 16
   cards, it proposed two cards where one would have done.
