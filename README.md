# Change Night Backout Board

A bank's change manager has one night to alter several systems, and any change may have to be undone
before the bank opens. This board keeps working out the **retreat**, which is the order for undoing
everything that she has started. It shows the **last safe moment** at which she can call that retreat
and still have it end by opening, and it prints the steps for her engineers.

It's a web page with no server, written in Stet. Stet's pages are experimental, and this one has only
been tried in Chromium.

    stet run --watch    # serves it at http://127.0.0.1:8080
    stet prove          # proves its claims
    stet test           # runs its tests, some of them in Chromium
    stet release        # writes the site to site/dist

## An example

1. Open the page. A first visit shows a rehearsal, in which you move the clock yourself. If you see
   another night, choose **Night → Load the example**. It's 01:30, the bank opens at 06:00, and there
   are two engineers. C4 and C5 are running, and the last safe moment is 04:10.
2. Press **Skip to 01:40**, when C5's check ends, and press **Verify** on C5.
3. Press **Skip to 02:10**, and press **Verify** on C4.
4. C9 builds on those two, so it can now start. It says "Start by 02:55". Press **Start** on it. It
   would take 25 minutes to undo, so the last safe moment moves to 03:45, and C9 says "Decide by 03:45".
5. Press **Print**. The paper says that the retreat takes 2 h 15 min, and gives these steps.

| Step | Change | Who | If it's called now | Begin by |
|-|-|-|-|-|
| 1 | C9 Load new fraud rules | Engineer 1 | 02:10–02:35 | 03:45 |
| 2 | C4 Switch to the new hub | Engineer 1, after step 1 | 02:35–03:20 | 04:10 |
| 3 | C5 Upgrade authorization | Engineer 2, after step 1 | 02:35–03:15 | 05:05 |
| 4 | C3 Rotate certificates | Engineer 2, after step 3 | 03:15–03:30 | 05:45 |
| 5 | C2 Deploy ledger 8.2 | Engineer 1, after step 2 | 03:20–03:50 | 04:55 |
| 6 | C1 Add ISO 20022 columns | Engineer 1, after step 5 | 03:50–04:25 | 05:25 |

**Night → Begin a new night** starts your own, either as a rehearsal or on the real clock.

## What's proved, in short

These three rules are proved for every night, whatever its size.

1. **The retreat undoes a change before anything that it was built on,** however long the chain.
2. **A card can't start without a recorded override if its retreat would run past opening.**
3. **An irreversible change is never a step to undo.**

It's also proved that a crew which sets out in time and follows the steps is done by opening, and that
the clock alone never changes who undoes what.

It's only tested, on small nights, that the retreat is as short as it could be, and that the board picks
the right cards to start or to leave off. **All that's drawn and printed is only tested,** and so are
the buttons and forms, the clocks and time zones, saving, and use from two tabs.

Each subject below gives its rules, and lists apart those that are proved. No other rule is proved.
[Where the proofs stop](#where-the-proofs-stop) says what they all take for granted.

## The rules

### Cards and their moves

Each change has a card, which gives the minutes to make it, check it and undo it, and its **bases**,
which are the changes that it builds on. Buttons or dragging move it through Waiting, Running, Verified
and Backed out. A change is **in place** once it has started.

A new card gets the next number after the highest that the night has used. If a file has used the
highest there is, it gets the lowest from 1 up that's unused.

These rules are proved.

- A change can only start, or be in place, on verified bases, and no override changes that. No changes
  build on each other in a circle. For a new or edited card, both are checked on every call.
- A change stays in place, on the same bases, until its undo is confirmed, its own start is taken back,
  or the whole night is replaced. So a backed-out card is in the retreat until it's confirmed undone.
- Starting, verifying, backing out, confirming, trying again, deferring and restoring each move that one
  card, and write one entry in the log.
- Moving, adding or removing a card is accepted whenever its conditions are met. What's refused changes
  nothing.

The page asks for each move or edit by a **command**. It's only tested that each does what it's named
for.

### The retreat and the engineers

The **sheet** beside the board gives the retreat's steps. Any engineer can undo any change. Engineers
limit the undoing, and don't limit how many changes run. A running change can be dropped at once, and
takes its whole time to undo.

An undo that has overrun counts as having one minute left, so edit its estimate if it'll be longer. That
begins as its minutes are up, so the board can read a minute late until the undo is confirmed.

When the crew is cut, it's the last engineer who goes, and anyone who is free takes over their undo.
Otherwise it's paused until **Resume** is pressed, and what's left of it is a step like any other.

Besides rules 1 and 3, these are proved.

- Every change that's in place is either a step, once, or is listed as staying. It stays just when it's
  irreversible, or is under one that's irreversible and in place.
- Each step gets just the time that its undo still needs, and one of the crew, who has no other step
  then. It begins at once, or as a step that it waits for ends.
- An undo begins only with a free engineer, who is the one that the sheet named if that one is free.
- An undo that's under way is a step, ahead of all that aren't, even if it was begun out of turn. It
  goes on at once with its own engineer, and no other step gets shorter as time passes.
- A new crew is logged, and changes only the undos whose engineers have gone. Each keeps the work that
  was done on it, and is paused only if everyone else is busy. No move or edit leaves an undo counting
  down without one of the crew on it.

### The plan

A **plan** says which engineer undoes what, and in what order. It's saved with the night, so a reload, a
second tab and a saved copy show the same one. A night from an older build is planned as it's opened.

The sheet lists the plan's steps by when they'd begin if the retreat were called now. So one engineer's
step may pass another's, and change its number. **The steps' numbers aren't the order of their "Begin
by" times.**

These rules are proved.

- While only the clock moves, every step keeps its engineer and its turn with that engineer, even if a
  shorter plan has become possible.
- After a move or an edit, what's left of the plan stays, unless it no longer fits or a strictly shorter
  one is found. It no longer fits if it lacks a step, as after most starts, or gives one to an engineer
  who has gone. A night whose plan fits still has one that fits afterward.

A search suggests each new plan, and its order is used only if a proved check finds it safe. **It's only
tested that a new plan is the shortest.** It matched a brute-force search on up to seven changes,
including ones that are irreversible, being undone or paused, and crews that have been cut. The search's
effort is limited, and it only runs at a move or an edit, so the last safe moment may be earlier than it
need be.

### Deadlines

Every card shows a deadline, and so does every step that hasn't begun. They count what's left of an undo
as of now, so they ease as it goes on. Ending exactly at opening is in time.

These rules are proved.

- The retreat ends exactly at opening if it's called at the last safe moment. It also ends by opening if
  every step waits for its **Begin by** on that same sheet.
- Each card has the kind of deadline that its stage calls for. **Decide by** and **Finish by** come from
  its own step, and a card with no way back names an irreversible change that holds it.
- "Decide by" is when a change's backout has to begin, with whatever was built on it going first. So
  it's never later than that of a change on top of it.
- The clock alone moves no "Begin by" or "Decide by" earlier, though a move or an edit can.
- **Start by** is opening, less the card's minutes to make and check, and less the retreat that there'd
  be with it and its bases in place. That's proved of the time that the card shows now. While an undo is
  under way, the clock alone can move it earlier.
- Following the screen ends by opening. That means setting out by the last safe moment, beginning each
  step in turn by its "Begin by", confirming it when its minutes are up, and making no other move or
  edit. None of those moves is refused. It's proved a minute and a move at a time.

These are only tested.

- Following the sheet takes no longer than it said, if it's read afresh after each move and each step is
  begun as soon as it can be. The tests go up to eight changes.
- A paused undo's **Resume by** leaves time to finish it.
- A card's "Start by" still holds when that minute comes, on nights with no undo under way.
- A card says when its bases could be verified, if that's too late. If several irreversible changes hold
  it, it names the first to have started.

### Starts and overrides

An **override** is a name and a reason, which go in the log. The name is whatever is typed, since the
log is a record for honest people.

A start is judged from when *everything* that's running will have been checked, so a quick change can't
use up a slow one's way back. It's judged by the plan that it would put on the sheet. It counts what's
left of an undo as of now, even if that will be over before the start's check is. That errs on the safe
side, and can ask for an override that turns out not to be needed.

Rule 2 is proved in these terms.

- After any start, either all that's running could fail its check and the retreat would still end by
  opening, or the log has an override for that start, with the very minutes by which it would be late.
- An irreversible change has no retreat, so it always needs an override.
- Only a card's own start and "Start all that's ready" can start a waiting card.
- A waiting card whose bases are verified needs an override just when its "Start by" has passed, it's
  irreversible, or a running change would be checked too late to undo them all. It shows Override just
  then, and Start refuses it for no other reason.

An irreversible change can't be logged as failed. Its "No way back since" gives its start, even if it
was marked irreversible later.

### Edits

A base has to be picked from the list. While **Builds on** holds any other text but blank space, Save
saves nothing, and says so. The form keeps what's typed, even if another tab starts or removes the card.

Minutes, the crew and the opening can be changed at any time, with no override. Marking a change that's
in place irreversible needs an override, even if another change already holds it. The page first lists
what will leave the retreat, and Cancel drops the whole edit. Marking a waiting or backed-out card needs
none, and nor does unmarking any card.

The log gives a card's old and new minutes to make, check and undo. A change of bases is logged only as
"Edited".

These rules are proved.

- No start or edit takes a started change off the retreat unless it puts an override in the log.
- Adding, editing, flagging and removing a card change no other card, and write one entry in the log,
  unless nothing changed. A new opening is logged, and changes no card.
- No command overwrites or removes a card, or changes the night's name or opening, unless it says what
  was there. So those forms are refused if another tab has changed the same thing meanwhile.
- An edit that keeps a card's bases is refused only if its form is out of date in that way, if it lacks
  an override that it needs, or if it marks the card irreversible once its undo has begun.

It's only tested that an edit which gives a card new bases is accepted when it should be, that a card's
form isn't called out of date when it's not, and that an override names just the changes that leave the
retreat.

### Tonight's list

**Defer** takes a waiting card off the list, and **Restore** puts it back. A card's flag marks it **Must
go tonight**, at any stage. None of these needs an override, and each can be taken back. The page names
each must-go card that isn't verified, running or listed. A waiting card that's off the list names the
deferred or backed-out change that keeps it off.

The list **fits** if its finish is no later than its cut-off. One that doesn't fit stops no start. These
rules are proved.

- **The list** is every waiting card that isn't deferred, and whose bases are each verified, running or
  on the list.
- No command but Restore moves a deferred card, even with an override, and Take back can't start it.
- The **finish** is when all that's running or listed would have been checked, given each card's soonest
  start. An overdue check counts as ending now.
- The **cut-off** is the last safe moment that there'd be with the whole list in place. An irreversible
  change that hasn't started is left out of that retreat, and holds nothing yet.
- A card's list time, **For the whole list, by**, is its latest start that lets it, and all that's
  listed on top of it, be checked by the cut-off.
- **The running order** gives the list by list time, and then by number.

The cut-off's retreat needn't keep an order across an irreversible card that hasn't started. If C3 is
built on such a C2, and C2 on C1, it may undo C1 before C3. That retreat has a plan of its own, which is
saved and held as the sheet's is. The sheet takes it over whenever it's strictly shorter, so a start is
never judged by a worse plan than the list was.

These are only tested.

- **On a list that fits, no start by its list time is late.** The tests go up to 37 cards.
- A card's soonest start is when its bases could be verified. On a list that fits, they have been by its
  list time, if each is verified when it's due.
- The clock alone moves no list time earlier.

### Proposing what to defer

When the list doesn't fit, the page proposes cards to defer, and **Defer as proposed** defers just
those. A proposal may empty the list even when what's in place is already over, and then says how far
over the night would still be.

These rules are proved.

- A proposal includes all that's listed on top of its cards. It never includes a listed must-go card, or
  anything under one.
- Deferring its cards leaves a list that fits or is empty, with just the minutes to spare that it gave.

A search chooses the cards, and its choice is checked against those rules on every call. If it fails,
the proposal is all that may be left off.

These are only tested. The first two matched a model that tries every choice, on nights of up to ten
cards. The model goes by the board's own cut-off, which may be earlier than it need be.

- A proposal has the fewest cards, then leaves the most minutes to spare, and then has the highest
  numbers. **That's only so on a night of up to ten cards.** On a larger one it may not be the best.
- There's no proposal just when leaving off all that may be left off isn't enough. The page then gives
  the minutes that would still be over.
- The button is refused just when the proposal has changed, and otherwise the log names its cards.

### Starting all that's ready

While any card on the list is ready, the page names the ready ones beside **Start all that's ready**.
That button gives no override, so **it leaves waiting any card that would need one,** and each keeps its
own Override button. The page names the cards that would be left, both before and afterward, and says
which it started. It always names cards in the running order.

These rules are proved.

- The **ready** cards are just the waiting ones whose bases are all verified.
- The button starts only ready cards, all at one minute, and changes no other card. It never starts one
  that's late or irreversible.
- One entry in the log has that minute, and just those cards, with their titles.
- The button sends the numbers of the ready cards, and of those to start. It goes through just when the
  same numbers are still the ready ones, there's a card to start, and the board finds that those cards
  need no override together.
- One Take back straight afterward leaves the cards, both plans and the retreat as they would have been
  if nothing had started.

**It's only tested which ready cards it starts.** They're judged together. If they can't all go, each in
its turn goes if it's in time with those before it. The first turns go to cards that are must-go, or are
anywhere under a must-go card on the list. The rest follow, and each group goes by the running order.
**No time is kept for a must-go card that isn't ready yet,** so that card may later need an override.

On nights of eight cards, that matched pressing Start on each in its turn, and never left a must-go card
for the sake of one that needn't go. On lists that fit, of up to 37, it started all that were
reversible.

### Pressing a button

The clock or another tab can change the board while a button is down. These rules are for "Start all
that's ready", "Defer as proposed", and the buttons that move one card, on the board or on the sheet.
They hold for a pointer, a finger or a key, and are only tested.

- A press is for what the button showed when it went down. It's judged when it's let go, and then does
  just that, or else does nothing and says so.
- A tick of the clock that changes none of its cards doesn't stop it, even if the button moves from
  under it.
- It never carries over to a night that has replaced its own, even a copy of the same one. Nor does a
  drag, or an override that was asked for in the old night.
- Letting go away from the button cancels it.

It's proved that a command which is sent with one night's id is refused by a night that has another.
It's only tested that each night gets a new id, and that a button sends the one that it showed.

### The log and Take back

**Take back** mends a slip on the board, and the log keeps both the slip and the mending. It reaches
this tab's last 50 moves and edits, newest first, and passes over a renaming of the night. It forgets
them at a reload, or when another tab changes the night or moves its clock. Taking back an unmarking
restores the card as it was marked before, and asks for no new override.

These rules are proved.

- A night's log is only ever added to.
- Take back restores the board from before an entry in this night's log, and only if the board is still
  as that entry left it.
- It never starts a waiting card. The only change that it can put back in place is one whose undo was
  confirmed by mistake.
- It brings back the plan from before the slip, unless the sheet's is strictly shorter. After "Start all
  that's ready", it always does.

### The screen and the paper

**Print** puts the sheet on paper. These rules are only tested.

- Whenever the headline says that the retreat is late, the paper has the same sentence above its steps.
  Once the bank has opened, the headline only says that it has, and the paper has no such warning.
- On both, a "Begin by" or a list time that's earlier than now is marked "(passed)".
- The paper gives no date for the opening.
- Below the overrides, the sheet and its printout list each edit of minutes, the crew or the opening,
  and each unmarking, from the night's first start on. A start counts even if it was taken back, and an
  edit that was taken back says so.
- The running order is printed last, on a sheet of its own, and ends with the cards that are off the
  list. "Start all that's ready" and its cards' names are never printed.
- The timeline takes at most about a third of the screen. Past that, its work and its retreat scroll.

### The clock

The board goes by whole minutes, as a wall clock shows them. When the clocks go back, a time that comes
twice is marked "(1st)" or "(2nd)".

A rehearsal's time is saved apart from its night, so moving the clock never undoes a move, an edit or a
new night, in any tab. Tabs, reloads and saved copies agree on the time. A browser that's killed may
lose its last minute of ticks, but the clock never goes back past the last move.

It's proved that a command is judged by the device's clock or the rehearsal's. A rehearsal's is never
earlier than the time that was saved with its night, and ignores a time that has another night's id.

### Saving and replacing a night

The night is kept in the browser, and **Save a copy** writes it to a file, with its log. The example
isn't saved until a move or an edit. Until then, it begins afresh after each real 06:00.

- **A night that's replaced is gone, unless a copy was saved.** It's replaced whatever another tab has
  done. A new night begins a new log, and if it keeps the cards, none is deferred or marked must-go.
- **If two tabs each make a move or an edit within a few milliseconds, one may be lost, with no
  warning,** since a browser has no lock on its storage. That goes for replacing the night, and for
  ordering cards.
- If the browser's night can't be read, the page says so, and offers to save its exact text. That text
  is never erased, and stays on offer as **Night → Save each unreadable night**.

Each night that's read from a file or from the browser is checked, though its log is believed about how
late a start was. It's refused if it breaks the rules above on bases and circles, gives an engineer two
undos, has an undo whose engineer isn't in its crew, has a change in place whose start isn't in its log,
or has a start that its log calls late or irreversible, with no override. It's proved that the board
makes no night with those last four faults.

These rules are proved of the page's handlers, including any that are added later.

- Apart from Take back, they can only move or edit a card by a command in command.stet, and each of
  those keeps rule 2. They can't write to the saved night directly, or hand Take back a night of their
  own.
- They can replace the whole night in just three ways: with a new one in which nothing has started, with
  the example after a yes, or with a file from the Open form.

## Where the proofs stop

- They're about calls that return, and they take the cards' estimates as true.
- Those that compare one minute with another are about a night that has its plans, and a clock that goes
  forward.
- plan.stet defines what it means for a plan to fit, and the claims and the code share that. It's only
  tested that it turns down no good plan.
- Rule 2 is about the minute of a start, so it doesn't limit an edit of the minutes, the crew or the
  opening, before or after. Rule 3 is about the card as it's marked now.
- The claims on handlers rest on Stet's experimental model of a page. They say which functions may save.
  It's only tested that those save the right night, and that the clock's saves only the time.
- The claims end at the deadlines and steps that the views are given. **None says what's drawn, that a
  button or a form acts on what you saw, or that Take back is on offer.**

## The code

It's all in site/src, where a view's styles and a file's tests are beside it.

| For | Read |
|-|-|
| The retreat | change, scope, search, plan, timetable, retreat, deadlines |
| The night | night, and its parts night_moves, night_edits, night_plan, night_take_back and night_specs |
| What a move rests on | command, outlook, work_times, handover, build_order, log |
| Tonight's list | tonight, forecast, proposal, trimming, night_list |
| Starting all that's ready | ready, night_ready |
| Proofs that span several files | guarantees, holding, following, and the top of app |
| What's shown | standing, summary, chart, times, columns, and wording with the other `_wording` files |
| The state | session, state, spotlight, example |
| How time is kept | state_clock |
| Buttons, drags and keys | press, moves, keyboard |
| The views | app, and the files that it imports |
| What the tests share | samples.tests for the rules, and tabs.tests, acting.tests and reading.tests for the page |

The page uses Stet's look, sortable, data_table, undo, uploads, icons, dialog, toasts, menus, tooltips,
shortcuts and combobox. The retreat is a numbered list and not a data_table, since its order is the
point, and it mustn't be sorted, filtered or cut into pages. There are no tabs, since the board and the
retreat have to be seen together.
