# Vendor Pitch Week

A street newspaper's weekly board. Staff draw each vendor's regular hours and ranked requests, and the page shares out the pitches in turns, explains every answer and prints pocket cards. It has no server, and keeps everything in the browser.

It's written in Stet, whose pages are experimental. It has only been tried in Chromium.

    stet run --watch    # serves the page, and prints its address
    stet test           # needs Node 22.15 or later, and Chromium
    stet prove
    stet release        # writes the site to site/dist

## Using it

The first visit shows a made-up town. "Start your own" clears it.

1. **Setup:** add the vendors and pitches, and mark which pitches are too close.
2. **Board:** choose a vendor and drag across a pitch's hours, or use "Add hours". Regular hours and busy hours are drawn in the same way. Drag a vendor's requests to rank them. Click a block to see why it went as it did, or to change, release or remove it. The week is settled again after each change, and "Watch it settle" replays it.
3. **Turns** has the reasons for every answer, **Shares** shows who has the busy hours, and **Cards** prints.
4. **Close the week** records how everyone fared, which sets the next pick order.

The last 100 changes can be undone, until the page is reloaded or another tab makes a change. The box at the top right downloads and opens backups.

## Open questions

The brief leaves these open, and this is what the page does.

- **Who fared worst?** Whoever had the fewest busy hours a week over the last four closed weeks, counting regular hours. A tie goes to whoever missed more hours a week, then to whoever missed more in their latest week, and then to whoever was added first. Refusals only break ties, so that asking for everything doesn't buy first pick. The cost is that a vendor with many busy hours can lose the same request week after week. A week away isn't counted, and a newcomer starts near the front.
- **What's contested?** An award that shuts out any part of another vendor's request, on the same pitch or one too close, even if that request would have failed anyway.
- **What's a turn?** It lasts until the vendor wins a contested block or has no requests left, so a refusal doesn't use one up. Each round goes in the same order.
- **What if two regulars would be too close?** The entry that came second is refused, and the page names whose hours are in the way.

## The rules

These are **proved**, for any entries. The claims are in site/src/rules, starting at week.stet.

- A regular keeps all the hours that they haven't released, and nobody else is given them.
- Two pitches that are too close are never awarded at the same time. Nor is one pitch given to two vendors, or one vendor put in two places.
- Nobody wins a second contested block while a vendor who's still waiting for an answer has won none. The same goes for a third, and so on.
- Every request is answered exactly once. It gets its longest free stretch, and is refused only if it isn't all free and no useful length of it is.
- Each block that's recorded as being in a request's way is on the board, and does clash with it.
- Given each vendor's totals, the pick order puts the worst off first. Given each request's pick and rank, a round hears them in that order.

These are **only tested**.

- Counting the busy and missed hours, adding up the recent weeks, and numbering the picks and ranks. Whole settlements are also compared with a plain model that goes round the room.
- Editing, closing a week, undo, saving and backups.
- The wording of the reasons, and all that the page draws or prints. The cards were checked in Chromium's print styles, and not on paper.
- Of two free stretches that are equally long, the earlier is given.

Blocks are whole hours from 7:00 to 19:00. The useful length starts at two hours. A release covers a whole block, for one week. A vendor can't ask twice for the same hour of a pitch, but may ask for another pitch then, as a fallback. A closed week keeps its totals, and not its board.

## The code

In site/src, rules/ has no vars or views, desk.stet holds what's saved, board/ is the board, and screens/ has the other tabs.

The page uses Stet's look, icons, data table, sortable list, undo, file button, dialogs, toasts, tabs, popover, tooltips, shortcuts and MultiSelect. It leaves these parts:

- extra/data_table for the board, which is a timeline to draw on and has no cells. The shares use it.
- extra/sortable/dragging for drawing, since that lifts a thing that's already there, and makes a finger rest first.
- extra/panes, since the board scrolls with the page and stacks on a phone.
- avatar, since it takes its colour from the name, and a vendor's colour has to match their blocks.
