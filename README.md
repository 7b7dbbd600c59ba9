# Change Night Backout Board

A board for a night of system changes. It keeps working out the **last safe moment**: the last
minute at which everything that has been started can still be undone before the bank opens.

It's a web page with no server, written in Stet. Stet's pages are experimental, and this one has
only been tried in Chromium.

    stet run --watch    # serves it at http://127.0.0.1:8080
    stet prove          # proves its claims
    stet test           # runs its tests, some of them in Chromium
    stet release        # writes the site to site/dist

## Using it

The page opens on an example, with a clock that you move yourself. **Night → Begin a new night**
starts your own, as a rehearsal or on the real clock.

- Write a card for each change: the minutes to make, check and undo it, and what it builds on.
  A base has to be picked from the list. While **Builds on** holds any other text but blank space, Save
  saves nothing, and says so. The form keeps what's typed even if another tab starts or removes the card.
- Move cards through Waiting, Running, Verified and Backed out, by their buttons or by dragging.
- Each card shows its deadline. **Start by** leaves time to make it, check it and undo everything.
  **Decide by** is when its backout has to begin, with whatever was built on it going first.
- The retreat beside the board is the order for undoing, by engineer. **Print** puts it on paper.
  Whenever the headline says that the retreat is late, the paper has the same sentence above its steps.
  On both, a **Begin by** that's earlier than now is marked "(passed)".
  Once the bank has opened, the paper has no such warning, though its times are still marked.
- The steps' numbers aren't the order of their "Begin by" times.
- The paper gives no date for the opening.
- The timeline takes at most about a third of the screen. Past that, its work and its retreat scroll.
- **Take back** mends a slip on the board, and the log keeps both the slip and the mending. It reaches
  this tab's last 50 moves and edits, and forgets them at a reload or when another tab changes the night
  or moves its clock. It passes over a renaming of the night.

The night is kept in the browser. **Save a copy** writes it to a file, with its log. If the
browser's night can't be read, the page says so and offers to save its exact text. That text is never
erased, and stays on offer as **Night → Save each unreadable night**. A night that's replaced is gone,
unless a copy was saved.

A rehearsal's time is saved apart from its night, so moving the clock never undoes a move, an edit or a
new night, in any tab. Tabs, reloads and saved copies agree on the time. There are some limits:

- **If two tabs each make a move or an edit within a few milliseconds, one may be lost, with no warning.**
  A browser has no lock on its storage. That goes for replacing the night, and for ordering cards, too.
- A browser that's killed may lose its last minute of ticks. The clock never goes back past the last move.
- The example isn't saved until a move or an edit. Until then, it begins afresh after each real 06:00.

## The board holds to its plan

A plan says which engineer undoes what, and in what order. It's saved with the night, so a reload, a
second tab and a saved copy show the same one. A night from an older build is planned as it's opened.

- The clock alone never changes the plan, even if a shorter one has become possible. The sheet lists
  the steps by time, so one engineer's step may still pass another's, and change its number.
- After a move or an edit, what's left of the plan stays, unless it no longer fits or a strictly
  shorter one is found. It no longer fits if it lacks a step, as after most starts, or gives one to an
  engineer who has gone. An undo that's begun out of turn goes ahead of its engineer's other steps.
- A start is judged by the plan that it would put on the sheet.
- Take back brings back the plan from before the slip, unless the sheet's is strictly shorter. After
  "Start all that's ready" it always brings it back.
- The cut-off below has a plan of its own, which is saved and held in the same way. The sheet takes that
  plan over whenever it's strictly shorter, so a start is never judged by a worse one than the list was.

## Tonight's list

**The list** is every waiting card that isn't deferred, and whose bases are each verified, running or
on the list. Any other waiting card names the deferred or backed-out change that keeps it off.

- The **finish** is when all that's running or listed would have been checked, if each starts once its
  bases could be verified. An overdue check counts as ending now.
- The **cut-off** is the last safe moment that there'd be with the whole list in place. An irreversible
  change that hasn't started is left out of that retreat, and holds nothing yet.
- The list **fits** if the finish is no later than the cut-off. One that doesn't fit stops no start.
- **For the whole list, by** is a card's latest start that lets it, and all that's listed on top of it,
  be checked by the cut-off. The clock alone never moves one earlier.
- **Defer** takes a waiting card off the list. It can't start, even with an override, until it's restored.
- The flag marks a card **Must go tonight**. The page names each that isn't verified, running or listed.
- Deferring, restoring and marking are logged, need no override, and can be taken back.
- **The running order** gives the list by list time and then by number, and then the cards that are off
  it. It's printed last, on a sheet of its own.

When the list doesn't fit, the page proposes cards to defer, and one press defers just those.

- A proposal includes all that's listed on top of its cards. It never includes a listed must-go card,
  or anything under one. If leaving off all the rest isn't enough, there's no proposal.
- It has the fewest cards, then leaves the most minutes to spare, and then has the highest numbers.
  **That's only so on a night of up to ten cards.** On a larger one it works, but may not be the best.
- If the clock or another tab changes the proposal while the button is down, nothing is deferred.

The owner has settled two points of the list:

- A proposal may empty the list even when what's in place is already over. It says how far over the
  night would still be.
- The cut-off's retreat needn't keep an order across an irreversible card that hasn't started. If C3
  is built on such a C2, and C2 on C1, it may undo C1 before C3.

## Starting all that's ready

A card is **ready** if it's on tonight's list and each of its bases is verified. While any is, the page
names them in the running order, beside **Start all that's ready**. That's never printed.

- One press starts them at the same minute, and the page says which it started. One entry in the log
  names each, with its title.
- **The press gives no override, so it leaves waiting any card that would need one** (rule 2 below).
  That's each irreversible card, and any that would make the retreat late. Each keeps its own Override
  button. The owner has settled that.
- The cards are judged together. If they can't all go, each in its turn goes if it's in time with those
  before it. **The first turns go to cards that are must-go, or are anywhere under a must-go card on the
  list.** The rest follow, and each group goes by the running order.
- **The press keeps no time for a must-go card that isn't ready yet,** so that card may later need an override.
- The page names the cards that would be left, both before the press and after it. It always names cards
  in the running order.
- Nothing is started, and the page says so, if another tab changes which cards are ready while the button
  is down, or if the clock or another tab has just made those that it would start late.
- One Take back returns them all to Waiting, with the very plans that there were before.

## A press does what it showed

That goes for **Start all that's ready**, **Defer as proposed**, and the buttons that move one card, on
the board or on the sheet, whether by pointer, finger or key.

- A press is for what the button showed when it went down. It's judged when it's let go, and then does
  just that, or else does nothing and says so.
- A tick that changes none of its cards doesn't stop it, even if the button moves from under it.
- It never carries over to a night that has replaced its own, even a copy of the same one. Nor does an
  override that was asked for in the old night, or a drag.
- Letting go away from the button cancels it.

## Edits and overrides

- Marking a change that's in place irreversible needs an override, even if another change already
  holds it. The page first lists what will leave the retreat. Cancel drops the whole edit.
- Marking a waiting or backed-out card needs none, and nor does unmarking any card.
- Minutes, the crew and the opening can be changed at any time, with no override. The log gives a
  card's old and new minutes to make, check and undo. A change of bases is logged only as "Edited".
- An irreversible change can't be logged as failed, and "No way back since" gives its start, even if it
  was marked later.
- Below the overrides, the sheet and its printout list those edits and each unmarking, from the night's
  first start on. A start counts even if it was taken back, and an edit that was taken back says so.

## The rules, and what's proved

1. **The retreat undoes a change before anything it was built on.** It's proved that nothing is
   undone until all that's in place on top of it has been, however long the chain.
2. **A card can't start without a recorded override if its retreat would run past opening.** It's
   proved that after any start, either all that's running could fail its check and the retreat would
   still end by opening, or the log has an override for that start, with the very minutes by which
   it would be late. "Start all that's ready" never starts a card that's late or irreversible. It's
   also proved that there's no third way to start a waiting card, that Start refuses a ready, reversible
   card only for being late, and that a night's log is only ever added to.
3. **An irreversible change is never a step to undo.** That's proved of every retreat.

The owner has settled two points of rule 2:

- A start counts what's left of an undo as of now, even if that will be over before the start's check
  is. This errs on the safe side, and can ask for an override that turns out not to be needed.
- An undo that has overrun counts as having one minute left. Edit its estimate if it'll be longer.
  That begins as its minutes are up, so the board can read a minute late until it's confirmed.

### Also proved

The retreat:

- Every change that's in place is either a step, once, or is listed as staying. It only stays if it's
  irreversible, or is under one that is.
- Each step gets just the time that its undo still needs, and one of the available engineers, who has
  no other step then. Each begins at once, or as one that it waits for ends.
- An undo that's under way is a step, ahead of all that aren't. It goes on at once with its own
  engineer, and no other step gets shorter as time passes.

The deadlines:

- The retreat ends exactly at opening if it's called at the last safe moment. It also ends by opening
  if every step waits for its "Begin by" on that same sheet. No "Decide by" is later than that of a
  change built on it.
- While only the clock moves, every step keeps its engineer and its turn with that engineer, and no
  "Begin by" or "Decide by" gets earlier. A move or an edit can bring them forward.
- Following the screen ends by opening, on a night of any size. That means setting out by the last safe
  moment, beginning each step in turn by its "Begin by", confirming it when its minutes are up, and
  making no other move or edit. None of those moves is refused. It's proved a minute and a move at a time.
- Each card has the kind of deadline that its stage calls for. "Decide by" and "Finish by" come from
  its own step, and a card with no way back names an irreversible change that holds it.
- "Start by" is opening, less the card's work and the retreat that there'd be with it and its bases
  in place. A ready card shows Override just when Start would need one: if its "Start by" has passed,
  if it's irreversible, or if a running change would be checked too late to undo them all. That's
  proved of the time that the card shows now. While an undo is under way, the clock alone can move
  "Start by" earlier.

The list:

- Deferring a proposal's cards leaves a list that fits or is empty, with just the minutes to spare that
  the proposal gave. A proposal has no must-go card, and has all that's listed on top of its cards.
- No command but Restore moves a deferred card, with or without an override, and Take back can't start it.
- The list, the cut-off and the list times are as defined above, and the running order is sorted as it
  says. The finish is the end of the last check, given the soonest starts, which are only tested.

Starting all that's ready:

- The ready cards are just the waiting ones whose bases are all verified.
- A press starts only ready cards, all at one minute, and changes no other card. One entry in the log
  has that minute, and just those cards, with their titles.
- The button sends the numbers of the ready cards, and of those to start. The press goes through just
  when the same numbers are still the ready ones, there's a card to start, and the board finds that
  those cards need no override together.
- Taking a press back straight afterward leaves the cards, both plans and the retreat as they would have
  been with no press.

The moves and edits:

- A change that's in place stays in place, on the same bases, until its undo is confirmed, its own
  start is taken back, or the whole night is replaced.
- No start or edit takes a started change off the retreat unless it puts an override in the log.
- After any command, the plan is as it was, unless it no longer fits or the new one is strictly
  shorter. A night whose plan fits still has one that fits afterward.
- Starting, verifying, backing out, confirming, trying again, deferring and restoring each move that one
  card and write one entry in the log. Adding, editing, marking and removing a card change no other
  card, and write one entry, unless nothing changed. A new opening is logged, and changes no card.
- A new crew is logged, and changes only the undos whose engineers have gone. Each keeps the work
  that was done on it, and is paused only if everyone else is busy. No move or edit leaves an undo
  counting down without one of the crew on it.
- What's refused changes nothing. Moving, adding or removing a card is accepted whenever its conditions
  are met. An edit that keeps a card's bases is refused only if it marks the card irreversible once its
  undo has begun, if it lacks an override that it needs, or if its form is out of date.
- An undo begins only with a free engineer, who is the one that the sheet named if that one is free.
- Take back restores the board from before an entry in this night's log, and only if the board is
  still as that entry left it. It never starts a waiting card. The only change that it can put back in
  place is one whose undo was confirmed by mistake.

The page's handlers, including any that are added later:

- Apart from Take back, they can only move or edit a card by a command in command.stet, and each of
  those keeps rule 2. A command is judged by the device's clock or the rehearsal's. A rehearsal's is
  never earlier than the time that was saved with its night, and ignores a time with another night's id.
- A command that's sent with one night's id is refused by a night that has another.
- No command overwrites or removes a card, or changes the night's name or opening, unless it says
  what was there. So those forms are refused if another tab has changed the same thing meanwhile.
- They can't write to the saved night directly, or hand Take back a night of their own. They can replace
  the whole night in just three ways: with a new one in which nothing has started, with the example
  after a yes, or with a file from the Open form. Those replace it whatever another tab has done.

### Where the proofs stop

- They're about calls that return, and they take the cards' estimates as true.
- Those that compare one minute with another are about a night that has its plans, and a clock that goes
  forward. That an old night is given its plans as it's opened is only tested.
- What it means for a plan to fit is defined in plan.stet, which the claims and the code share. That
  it turns down no good plan is only tested.
- Rule 2 is about the minute of a start, so it doesn't limit an edit of the minutes, the crew or the
  opening, before or after. Rule 3 is about the card as it's marked now.
- Taking back an unmarking asks for no new override. It restores the card as it was marked before.
- The claims on handlers rest on Stet's experimental model of a page. They say which functions of
  state.stet may save. That those save the right night, and that the clock's saves only the time, is
  only tested. So is that each night gets a new id, and that a button sends the one that it showed.
- **No claim says that a button or a form acts on what you saw,** or that Take back is on offer. Those
  are only tested.
- No claim says what's drawn. They end at the deadlines and steps that the views are given.

### Checked as it runs

- The search's order is used only if a proved check finds it safe.
- The search's choice of cards to leave off is used only if it's allowed and is enough. Otherwise the
  proposal is all that may be left off.
- Whatever is in place stands on verified changes, and no changes build on each other in a circle.
  That's proved of the moves, and checked on every call for a new or edited card.
- A night that's read from a file or from the browser is refused if it breaks that rule, gives an
  engineer two undos, has an undo whose engineer isn't in its crew, has a change in place whose start
  isn't in its log, or has a start that its log calls late or irreversible, with no override. The last
  four are proved of the nights that the board makes.

### Only tested

- **That a new plan is the shortest.** It matched a brute-force search in tests of up to seven
  changes, including ones that are irreversible, being undone or paused, and crews that have been
  cut. The search's effort is limited, and it only runs at a move or an edit, so the last safe moment
  may be earlier than it need be.
- **That on a list that fits, no start by its list time is late.** The tests go up to 37 cards.
- That the clock alone moves no list time earlier.
- **Which ready cards a press starts,** and that they're named in the running order. On nights of eight
  cards, it matched pressing Start on each in its turn, and never left a must-go card for the sake of one
  that needn't go. On lists that fit, of up to 37, it started all that were reversible.
- **That a proposal is the best,** that there's none only when none would do, and the minutes still
  over. They matched a model that tries every choice, on nights of up to ten cards. Both go by the
  board's own cut-off, which may be earlier than it need be, as the last safe moment may.
- That on a list that fits, a card's bases have been verified by its list time, if each is when it's due.
- Which change a card names as keeping it off the list, and which must-go cards the page names.
- That "Defer as proposed" is refused just when the proposal has changed, and that the log names its cards.
- That following the sheet, reading it afresh after each move and beginning each step as soon as it
  can, takes no longer than it said. The tests go up to eight changes.
- That a paused undo's "Resume by" leaves time to finish it.
- That a card's "Start by" still holds when that minute comes, on nights with no undo under way.
- When a card's bases could be verified, and which of several irreversible changes a card names.
- Which edits the printout lists, and that a night that can't be read can be saved to a file.
- That the changes which an override names are those that leave the retreat.
- That an edit which gives a card new bases is accepted when it should be.
- That each command makes the move it's named for, that a card's form isn't refused as out of date
  when it's not, and that slips are taken back newest first.
- That the card's form keeps what was typed, and that the paper is as late as the screen.
- That a press does what it showed, by pointer, finger and key, and that a tick erases nothing.
- All that's drawn and printed, the clocks and time zones, saving, and use from two tabs.

## Where the brief was silent

- An irreversible change has no retreat, so it always needs an override. By rules 1 and 3, once it has
  started, all that's under it has to stay too.
- A card can start only when all that it builds on is verified, and no override changes that.
- A start is judged from when *everything* running will have been checked, so a quick change can't
  use up a slow one's way back.
- Engineers limit the undoing, one change each, and any of them can undo anything. They don't limit
  how many changes run. A running change can be dropped at once, and takes its whole time to undo.
- Undoing takes time, so a backed-out card stays in the retreat until it's confirmed undone. Deadlines
  count what's left of that undo as of now, so they ease as it goes on.
- A card can be marked must-go at any stage. A new night that keeps the cards has none deferred or marked.
- A new card gets the next number after the highest that the night has used. If a file has used the
  highest there is, it gets the lowest from 1 up that's unused.
- When the crew is cut, it's the last engineer who goes. Anyone who is free takes over their undo.
  Otherwise it's paused until **Resume** is pressed, and what's left of it is a step like any other.
- The board goes by whole minutes, as a wall clock shows them. Ending exactly at opening is in time.
  When the clocks go back, a time that comes twice is marked "(1st)" or "(2nd)".
- An override's name is whatever is typed, and an opened file's log is believed about how late a
  start was. The log is a record for honest people, and a new night begins a new one.

## The code

It's all in site/src, where a view's styles and a file's tests are beside it.

| For | Read |
|-|-|
| The retreat | change, scope, search, plan, timetable, retreat, deadlines |
| The night and its moves | night, night_plan, handover, command, outlook, build_order, log |
| Tonight's list | tonight, forecast, proposal, trimming, night_list |
| Starting all that's ready | ready, night_ready |
| Proofs that span several files | guarantees, holding, following, and the top of app |
| What's shown | standing, summary, chart, wording, times, columns |
| The state | session, state, moves, press, spotlight, example |
| The views | app, and the files that it imports |

The page uses Stet's look, sortable, data_table, undo, uploads, icons, dialog, toasts, menus,
tooltips, shortcuts and combobox. The retreat is a numbered list and not a data_table, since its
order is the point, and it mustn't be sorted, filtered or cut into pages. There are no tabs, since the
board and the retreat have to be seen together.
