# Change Night Backout Board

A board for a night of system changes. It keeps working out the **last safe moment**: the last
minute at which everything that has been started can still be undone before the bank opens.

It's a web page with no server, written in Stet. Stet's pages are experimental, and this one has
only been tried in Chromium.

    stet run --watch    # serves it at http://127.0.0.1:8080
    stet prove          # proves its claims
    stet test           # runs its tests, some of them in Chromium
    stet release        # writes the site to site/dist

## Using it

The page opens on an example, with a clock that you move yourself. **Night → Begin a new night**
starts your own, as a rehearsal or on the real clock.

- Write a card for each change: the minutes to make, check and undo it, and what it builds on.
- Move cards through Waiting, Running, Verified and Backed out, by their buttons or by dragging.
- Each card shows its deadline. **Start by** leaves time to make it, check it and undo everything.
  **Decide by** is when its backout has to begin, with whatever was built on it going first.
- The retreat beside the board is the order for undoing, by engineer. **Print** puts it on paper.
- **Take back** mends a slip on the board, and the log keeps both the slip and the mending.

The night is kept in the browser. **Save a copy** writes it to a file, with its log.

## The rules, and what's proved

1. **The retreat undoes a change before anything it was built on.** It's proved that nothing is
   undone until all that's in place on top of it has been, however long the chain.
2. **A card can't start without a recorded override if its retreat would run past opening.** It's
   proved that after any start, either all that's running could fail its check and the retreat would
   still end by opening, or the log has an override for that start. It's also proved that a
   reversible card whose bases are verified is refused for no other reason, that no other move starts
   a waiting card, and that the night's log is only ever added to.
3. **An irreversible change is never a step to undo.** That's proved of every retreat.

These are proved too:

- Every change that's in place is either a step, once, or is listed as staying. It only stays if it's
  irreversible, or is under one that is.
- Each step gets all the time that its undo still needs, and one of the available engineers, who has
  no other step then.
- A retreat that's called by the last safe moment ends by opening, and so does one in which every step
  waits for its "Begin by". No "Decide by" is later than that of a change built on it.
- Whatever is in place stands on verified changes, and no changes build on each other in a circle.
  For an edited card or an opened file, that's checked on every call.

The proofs are about calls that return, and they take the cards' estimates as true.

These are only tested:

- **That the retreat is the shortest.** A search proposes the order, and it's used only if a proved
  check passes. It matched a brute-force search in tests of up to seven changes. Its effort is
  limited, so on a large night the last safe moment may be earlier than it need be.
- "Start by" and the warnings on waiting cards, and putting the right deadline on the right card.
- That each of the other moves does what it says, and that a change in place can't be removed.
- All that's drawn and printed, the clocks and time zones, saving, and use from two tabs.

## Where the brief was silent

- An irreversible change has no retreat, so it always needs an override. By rules 1 and 3, once it has
  started, all that's under it has to stay too.
- A card can start only when all that it builds on is verified, and no override changes that.
- A start is judged from when *everything* running will have been checked, so a quick change can't
  use up a slow one's way back.
- Engineers limit the undoing, one change each, and any of them can undo anything. They don't limit
  how many changes run. A running change can be dropped at once, and takes its whole time to undo.
- Undoing takes time, so a backed-out card stays in the retreat until it's confirmed undone. Deadlines
  count what's left of that undo as of now, so they ease as it goes on. One that has overrun counts as
  having a minute left: edit its estimate if it'll be longer.
- Estimates, the crew and the opening can be changed at any time, with no override. The log notes it.
- The board goes by whole minutes, as a wall clock shows them. Ending exactly at opening is in time.
- An override's name is whatever is typed, and an opened file's history is trusted. The log is a
  record for honest people, and a new night begins a new one.

## The code

It's all in site/src, where a view's styles and a file's tests are beside it.

| For | Read |
|-|-|
| The retreat | change, scope, search, timetable, retreat, deadlines, guarantees |
| The night and its moves | night, night_plan, outlook, build_order, log |
| What's shown | standing, summary, chart, wording, times, columns |
| The state | session, state, moves, spotlight, example |
| The views | app, and the files that it imports |

The page uses Stet's look, sortable, data_table, undo, uploads, icons, dialog, toasts, menus,
tooltips, shortcuts and combobox. The retreat is a numbered list and not a data_table, since its
order is the point, and it mustn't be sorted, filtered or cut into pages. There are no tabs, since the
board and the retreat have to be seen together.
