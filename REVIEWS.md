# Reviews

## 2027-01-09, of 35b7f79

One bug, which shows on two buttons. I found no way to break the brief's three rules.

I tried the built page in Chromium, with a pointer and keys: double clicks, drags, two tabs, a restart,
full storage, nights from two older builds, odd titles and minutes, the clocks going back, a five-page
printout, and 200 cards, where a move took at most half a second. In tests that I didn't commit, the
press matched pressing Start by hand on some 6,000 nights of up to 28 cards, and 300 nights of random
moves could be read back after every move.

Below, opening is at 06:00, and a card's minutes are given as make/check/undo.

### Bug: a press acts on other cards than those shown when the button went down

It happens if the clock ticks, or another tab moves a card, between pressing the button and letting
go. I saw (a) and (b) with a click of 150 ms while a rehearsal played, and with a longer one on the
real clock. The page says afterward what it did, and Take back mends it.

**(a) It starts a card that it said it wouldn't.** One engineer, and C1 20/10/10, C2 20/10/40 and C3
25/10/40, all waiting. At 04:45 the page says "C3, C1, and C2. This won't start C1 and C2". Press
"Start all that's ready" at 04:45, and let go at 04:46.

- Right: nothing starts, and the page says so. README.md promises that when the clock has just made
  the cards that it would start late.
- Seen: C1 is running and logged, and C3, the one card that she meant to start, is still waiting.

**(b) It defers a card that wasn't proposed.** One engineer, and C1 to C6, each 40/20/45, all waiting.
At 02:00 the page proposes C5 and C6. Press "Defer as proposed" at 02:00, and let go at 02:01.

- Right: nothing is deferred. README.md promises that if the clock changes the proposal just as it's
  pressed.
- Seen: C4, C5 and C6 are deferred.

**(c) It starts a card that wasn't named as ready.** In the ticket's five, start C1, so that the page
names C3 and C2. Press the button, verify C1 in a second tab, and let go.

- Right: nothing starts, and the page says so. The ticket asks for that if another tab changes which
  cards are ready just as she presses.
- Seen: C3, C2 and C4 are running.
- Likewise, I put another night in the browser's storage without the tab hearing of it. Its three ready
  cards were other changes, also numbered C1 to C3. A press on the five started them.

### For the owner to decide

1. **Should the press favor must-go cards?** In (b)'s night at 02:00, mark C6 must-go. The page proposes
   deferring C4 and C5, but the press starts C1 to C4, and C6 then needs an override. The page does say
   beforehand that it won't start C6, but not that the press uses up C6's time.
2. **May the clock alone bring a "Start by" forward?** It can while an undo is under way, which is a gap
   that README.md names. Four engineers, and C1 to C12, each 20 to make and 10 to check, with undos of 15,
   45, 60, 60, 30, 50, 5, 55, 55, 5, 45 and 15. C2 and C7 are on C1, C5 and C10 on C4, C11 on C8, and C12
   on C6. All but C12 are verified. Back out C11 at 03:20. At 03:35, C12 says "Start by 03:40". At 03:40
   it says "Start by 03:35", and needs an override. On other nights I saw it move by up to 9 minutes.
3. **Should Take back say what it will take back?** Press in the five, rename the night, and press Take
   back. The new name stays, and the three running changes go back to Waiting and leave the retreat.
4. **Should Take back outlast a reload?** It's grayed out after one, and after another tab so much as
   moves a rehearsal's clock. A mistaken press can then only be mended by backing out each card.
5. **Should a replaced night be kept?** Beginning or opening a night warns that it replaces this one, but
   doesn't say that changes are still running. Without a saved copy, the retreat and the log are gone.
6. **Should a base that's typed but not picked stop the form?** Type "C3" in "Builds on" and press Save.
   The form closes with no warning, and the card isn't built on C3.
7. **Should the printout give the opening's date?** If the opening is a day late by mistake, the screen
   shows its date. The paper says only "Opening is at 06:00".
8. **Should a double click on the press say "Nothing was started"?** In the example the first click starts
   C6, and the second puts that message above the first's.
9. **Is a proposal that's a card too large good enough past ten cards?** On 29 of 1,500 nights of 11 to 16
   cards, it proposed two cards where one would have done.

## 2027-01-09, a second review, of 4d352c6

One new bug, which is rare and needs a rehearsal playing in a second tab. I found no way to break the
brief's three rules. The code hasn't changed since the review above, so its bug and questions still stand.

I looked where that review didn't, all on the built page in Chromium:

- Some 12,000 random moves, edits, overrides, changes of crew and Take backs, on 201 nights of 4 to 22
  cards. After each, the retreat and the deadlines *as drawn* kept rules that I wrote separately.
- A killed browser, a frozen tab, the Back button, four unreadable nights in a row, and files that were
  cut short, doubled or edited by hand.
- Forms left open while another tab acts, shortcuts inside forms, held keys, dragging by keyboard, and
  the limit of 50 Take backs.
- The clocks going forward, six other languages and time zones, screens from 320 pixels wide, and the
  print layout with a form open.

### Bug: a rehearsal that's playing in one tab can erase what's done in another

Open the ticket's five in two windows, and press Play in the second. Then act in the first, within a few
milliseconds of a tick. Aiming at the tick, I saw (a) in 3 of 38 tries and (b) in 2 of 39. Without
aiming, 2 of 1,080 presses of a card's flag were lost, on nights of 5 to 100 cards.

**(a) A move and its entry in the log are lost.** Press "Start all that's ready".

- Right: C3, C1 and C2 are running and logged, in both tabs and after a reload, as in the ticket's case 1.
- Seen: the page says "Started C3, C1, and C2." But all five are waiting in both tabs, there's "Nothing
  to undo", and the log is empty. There's no warning, and a reload doesn't bring the starts back.

**(b) A new night is lost.** Begin a new night on the real clock.

- Right: the board has the new night, and says "Live".
- Seen: the form closes with no warning, and the board still has the old rehearsal, with its name and clock.

### For the owner to decide

10. **Should the sheet say that its numbers aren't the order of its deadlines?** Press in the five. Under
    "Undo in this order", step 1 says "Begin by 05:30", and step 2, another engineer's, "Begin by 05:15".
    A crew that waits for step 1's time, and then goes down the sheet, ends 15 minutes after opening.
    The sheet's heading does give 05:15 as the last safe moment.
11. **Should the printout say that the retreat is already late?** On that night at 05:30, the screen says
    that it would end 15 minutes after opening. The paper gives the times with no warning, and doesn't
    mark "Begin by 05:15" as passed, as the running order marks its own.
12. **Should the log say when a card's bases change?** In the five, start C1, edit C4 to build on nothing,
    and start C4. The retreat now undoes the two side by side, with C1 as step 1. The log says only
    "Edited", and the sheet's list of edits leaves it out. Nothing shows that C4 was ever built on C1.
13. **What should she do when an irreversible change fails its check?** Its only move is Verify. With C1
    20/10/irreversible started at 01:00 and left running, and C2 20/10/20 on it, the page still says at
    03:00 that the list fits, with 130 minutes to spare. The failure can't be logged.
14. **Should "No way back since" give the time of the marking?** Start a card at 01:00, and mark it
    irreversible at 03:00. It says "No way back since 01:00", though it was in the retreat until 03:00.
15. **Is a last safe moment that's up to 10 minutes early good enough?** README.md names this gap. Another
    search found a shorter retreat on 2 of 100 nights of 16 cards, and on 8 of 100 of 30 cards, by at most
    10 minutes. It found none on 10 or 12 cards. That errs on the safe side, but could cost an override.
16. **Should a new rehearsal begin paused?** Press Play, and then open a saved rehearsal. Its clock runs
    on at once, and can't be wound back.
