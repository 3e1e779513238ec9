# Vendor Pitch Week

This page helps a street newspaper's office to share its selling spots fairly among its vendors, a week at a time. Staff enter who wants which hours. The page shares them out in turns, starting with whoever has fared worst lately, explains every answer and prints pocket cards. It has no server, and keeps everything in the browser.

- A **pitch** is an agreed spot to sell from. Its **busy hours** are when it sells best. Two pitches can be marked as **too close** to be worked at once.
- A **regular** is a vendor who has the same hours of a pitch every week. They can **release** those hours for one week.
- A **request** is a vendor's wish for some hours of a pitch on one day. Each vendor ranks their own requests.
- A **block** is any stretch of hours for one vendor on one pitch, and an **award** is the block that a request is given.

## Running it

The page is written in Stet, whose pages are experimental. It has only been tried in Chromium.

    stet run --watch    # serves the page, and prints its address
    stet test           # needs Node 22.15 or later, and Chromium
    stet prove
    stet release        # writes the site to site/dist

## A week's work

The first visit shows a made-up town. This example starts from there, and site/src/readme.tests follows it step by step.

1. Click **Start your own** and then **Replace**, to get an empty board.
2. In **Setup**, add the vendors Ann, Bob and Cal, in that order. Use **Add a pitch** to add Station and Market. Set the board's date to 8 March 2027.
3. On the **Board**, enter each row below. Choose the vendor in the pick order, choose what to draw, and click **Add hours**, where Monday is already ticked. You can also drag across a pitch's hours.

   | Vendor | What to draw | Pitch | From | Until |
   |-|-|-|-|-|
   | Anyone | Busy | Station | 8:00 | 11:00 |
   | Cal | Regular | Market | 8:00 | 12:00 |
   | Ann | Request | Station | 8:00 | 11:00 |
   | Bob | Request | Station | 8:00 | 11:00 |
   | Bob | Request | Market | 10:00 | 15:00 |

4. The week is settled again after each change. Ann gets Station, and Bob is refused it. His Market request is trimmed to 12:00–15:00, since Cal is there until noon. **Turns** gives the reasons, such as "Ann has Station 8:00–11:00 by an earlier pick (1st, to Bob's 2nd)." **Shares** shows that Ann has all three busy hours.
5. In **Cards**, click **Print 3 cards** and then **Issue the cards**. The two awards are now *fixed*, and have a pin on the board.
6. When the week is over, click **Close the week…** and then **Close the week**. The board moves on to 15 March. Bob missed out, so the pick order is now Bob, Cal, Ann, and he gets Station.

Click a block to see why it went as it did, or to change, release, hand back or remove it. Drag a vendor's requests to rank them, and tick **Away this week** for someone who's ill or on holiday. **Watch it settle** replays the turns. The box at the top right downloads and opens backups.

Two habits help once the cards are out:

- **Issue again after reprinting.** Cards marks those that need reprinting, and their number shows on every screen. The marks compare with the cards last issued, so until you issue again, a reprinted card can go wrong without being marked.
- **Cancel a hand-back that only made way for a returning regular,** once they're back. Otherwise its vendor gets none of those hours on another pitch, and they don't count as missed.

## The rules

These are the brief's rules (SPEC.md), and those that the owner has decided since. Each says whether it's *proved* for any entries or *only tested*. "What is proved, and what is only tested", below, says how far that goes.

### Settling the week

A request is *waiting* if it isn't fixed or handed back, and its vendor isn't away. Only waiting requests are heard.

- **A regular keeps all the hours that they haven't released,** unless they're away. Every other block on the board is fixed, or is part of a waiting request. *Proved.*
- **Nothing clashes.** Two pitches that are too close are never awarded at the same time. Nor is one pitch given to two vendors, or one vendor put in two places. *Proved, for fixed blocks too.*
- **Every waiting request is answered exactly once.** If all its hours are free, it gets them. Otherwise it gets its longest free stretch, or the earlier of two, and is refused only if no stretch is of the useful length. That starts at two hours, and is set in Setup. *Proved.*
- **Vendors take turns.** Whoever holds the fewest contested blocks, fixed ones included, is heard next. Ties go in pick order, and each vendor's requests go by rank. So a turn lasts until the vendor wins a contested block or has no requests left, and a refusal doesn't use one up. *Proved.*
- **An award is contested** just when it shuts out an hour that another vendor's waiting request could have had, on the same pitch or one too close. A request could have had each stretch that unreleased regular hours, fixed blocks and its vendor's hand-backs leave free (on its pitch, on pitches too close, and for its own vendor), if that's the whole request or at least the useful length. The week's other awards make no difference until they're fixed. *Proved.*
- **A hopeless request changes nobody's hours that week.** That's one which regular hours alone would refuse. It's still answered and explained, and its hours can still count as missed. *It's proved to contest nothing, and the rest is only tested.*
- **Every answer is explained** by its true pick, rank and round, and by just the unreleased regular hours, fixed blocks, earlier awards and hand-backs that were in its way. A trimmed or refused request has at least one. *Proved, but the wording is only tested.*
- **A card warns its vendor off** refused, released and handed-back blocks, for just the hours when they don't have that pitch. *The hours are proved, and choosing the blocks is only tested.*

### The pick order

- **Hours are counted exactly,** regular ones included. An hour is *missed* if a vendor asked for it and has no pitch at all then, unless they handed it back or are away. *Proved.*
- **First pick** goes to whoever had the fewest busy hours a week over the last four closed weeks. A week without a record of theirs isn't counted, so a newcomer starts near the front, as does someone who was away for all four. *Proved.*
- **A tie** goes to whoever missed more hours a week, and then to whoever did worse in the latest of their weeks that differed, however long ago: more hours missed, or else fewer busy hours. If none differed, it goes to whoever was added first. *Proved.*
- **Having more weeks on record never decides a tie by itself,** even for someone who has always missed out. Where a vendor's weeks run out, their earliest stands in for those that they lack, and a vendor with none counts as having had no hours and missed none. Vendors whose weeks were all alike, and who each have one among the last four, pick in the order added. *Those last two sentences are proved.*
- **Level vendors who keep asking for the same hours have them in strict turns** over the weeks, so long as losing costs them hours or busy hours. *Only tested.*

Missed hours only break ties, so that asking for everything can't outweigh having the busy hours. The cost is that a regular with one busy hour loses a quiet block every week to a vendor with none. And a refusal isn't recorded if a fallback fills those hours, so where the fallback is just as busy, the same vendor is refused every week.

### An issued week

- **Issuing fixes every award,** contested or not as it was, and changes nobody's hours. Refused and new requests go on waiting, and are settled after each change for the hours that are left. Issuing again fixes their awards too. *Proved.* Printing alone fixes nothing, so until then any change settles the whole week again. *Only tested.*
- **A fixed block stays exactly as issued** until it's handed back, its request, vendor or pitch is removed, the week is settled afresh, the issue ends, or the office is undone, redone or replaced. *Proved of every everyday edit, as defined below.*
- **A whole fixed block can be handed back,** which frees it, and it no longer counts among its vendor's contested blocks. Its request isn't heard again that week, and none of that vendor's requests gets those hours, on any pitch. If the block was trimmed, the rest of its request still counts as missed. Cancelling a hand-back makes the request wait like any other. *Proved.*
- **"Settle afresh"** asks first, and then unfixes every block and drops the kept reasons. Hand-backs stay, and marks still compare with the cards last issued. *Proved.*
- **A card is marked** just while its vendor's blocks differ from their last issued card, in day, hours, pitch, or the pitch's name or directions. A vendor added since then had no blocks. Renaming a vendor marks no card, and nor does a change to just its "Released", "Handed back" or "Not this time" lines. Issuing clears the marks. *Proved, but what's said beside a marked card, and which cards are printed, are only tested.*
- **Issuing keeps each answer's round and reasons, word for word.** Turns and the block's dialog show them under "When issued". They last, through reloads and backups, until that request is moved, resized, removed or handed back, the week is settled afresh, or the issue ends. Issuing again replaces them for newly fixed blocks, adds them for answers that have none, and leaves the rest. *It's proved which ones issuing keeps, and which ones those steps drop. What they say, and saving and showing them, are only tested.*
- **The issue ends,** with its fixed blocks, hand-backs and marks, when the week is closed or the date is set to another week. *Proved.*

### Away this week

- **A vendor who's away has no hours.** They can be ticked before or after the cards are issued. Their regular hours count as released, including any drawn meanwhile, and their requests aren't anyone's rivals. *Proved.* So before issuing, everyone else gets the week that clearing the vendor's blocks would give. *Only tested.*
- **They keep their place in the pick order,** labelled "Away". Turns and their blocks say that they're away, and their card says "Away this week" and lists nothing. *Only tested.*
- **Going away and coming back change no request, rank, regular hours or separate release.** *Proved.*
- **Going away hands back the vendor's fixed blocks,** and coming back cancels just those hand-backs. The requests then wait, and may not win the same hours. *Proved.* Undo makes them fixed again. *Only tested.*
- **Coming back is refused** just when a fixed block clashes with regular hours that the vendor hasn't released separately. *Proved.* That can happen if the cards were issued while they were away. Hand that block back, release those hours, or settle afresh, and then untick.
- **A tick lasts until it's unticked, the week is closed or the vendor is removed.** *It's proved that editing blocks or pitches, issuing, handing back, settling afresh and reopening leave it alone. Setting the date without a question is only tested.*

### Closing and reopening a week

- **Closing records the board as shown,** for just the vendors who had hours or missed some, and so never for one who's away. It replaces any records of the same week, moves the date on by seven days, and ends the releases and ticks. It keeps or clears all the requests as chosen, handed-back ones included. *Proved.*
- **Setting the date back reopens a week.** It removes just the records of that week and later ones, and leaves the releases alone. Reopening the board's own week keeps its issue. *Proved.*
- **Setting the date forgets a closed week or ends the issue only after a yes.** *Proved.* The page asks just then, and says how many closed weeks will be forgotten, and that releases and cleared requests won't come back. Unless reopening keeps the issue, it says that fixed blocks, hand-backs and that week's ticks won't either, so the board may differ from the cards. It also names anyone who's ticked now, and says that they'll be away in the reopened week. *Whether there's anything to lose is proved. That the page then asks, and what it says, are only tested.*
- **Past records change only** by closing, reopening, removing a vendor, replacing the office, undo or redo. *Proved of every everyday edit.*

### Editing

- **Adding or moving a block is refused** in just these cases. *Proved.*
  - Its vendor or pitch has gone.
  - Regular hours would clash with other regular hours, even released ones.
  - Regular hours would clash with a fixed block, and they aren't released and their vendor isn't away.
  - A fixed or handed-back request would change. So the rest of a trimmed fixed block's request can't be asked for again while that request stands.
  - A request would overlap another of that vendor's for the same pitch. They may ask for another pitch then, as a fallback.
- **Pitches can't be marked too close** if two regulars' hours would then clash, or a fixed block would clash with another or with unreleased regular hours. **A release can't be taken back** from under a fixed block, even while its vendor is away. *Both are proved of an inner step (ground.stet), and not of the whole edit.* Each refusal of a clash names whose block is in the way. *Only tested.*
- **An edit changes only what it's for.** A moved block keeps its rank or its release. Saving a pitch gives it the name and directions that were typed, and just the neighbours that were chosen and still exist. *This is proved of the edits to blocks, busy hours, vendors, pitches, ticks and the issue, and of closing and reopening. It's only partly proved of releasing and of saving a pitch (see below), and only tested of ranking and the useful length.*
- **Removing a request, vendor or pitch** removes just its own blocks, fixed and handed-back ones included. A vendor's past shares and issued card go too. *Proved.*
- **A name can't be blank or already taken,** whatever its capitals. *Only tested.*
- **Each change is one step to undo.** The last 100 can be undone, until the page is reloaded or another tab makes a change. *Only tested.*

### Several tabs

*These are only tested.*

- **A form only ever changes the vendor, pitch or block that it was opened for.** It closes, saves nothing and says so when its vendor, chosen pitch or block is removed. A form for busy hours has no vendor, and a pitch's form outlasts a neighbour.
- **Every form and question goes** when another tab replaces the office with a different one, or undoes or redoes that. A backup of the very same office closes nothing.
- **A question goes when its facts change.** Those are the date for closing, the fixed blocks for settling afresh, and the records, the issue and the ticks for setting the date.
- **Ordinary edits leave a form open,** and it takes in changes to the fields that haven't been changed in it. If two tabs change the very same field, the last to save wins.
- **A tab that has missed a save** refuses its next change, catches up and says so.

### Saves and backups

- **An office is only read if it's sound, and the edits keep it so.** No id is used twice or could be given out again, and every block's vendor and pitch exist. A fixed or handed-back block is part of its request, is that request's only one, and is in an issued week. *Proved of reading, and of the edits in site/src/rules.* Nor is an office read if a block is out of range, regulars or fixed blocks clash, or a fixed block's vendor is away. *That's checked on every read.*
- **A backup is also refused** if its date isn't a Monday, a busy hour is outside the day, its ids are running out, a past share is impossible, a share, an issued card or a tick belongs to nobody, or a refusal's reasons have no request or no issue. *That's checked on every read.* Possible past totals are taken on trust. So are what the issued cards and kept reasons said, which fixed blocks were contested, and which hand-backs were made by going away.
- **Replacing the office needs a yes.** *Proved.* A backup reads back as it was written. *Only tested.*
- **Older saves and backups still open.** What they lack opens as not issued, nobody away and no kept reasons, and a block that was already fixed in one never gets any. One with doubled or later records opens as it is. There, a doubled week counts once in the question about reopening, and the week that was closed last counts as the latest, whatever its date. *Only tested.*
- **If what's saved can't be read,** a warning offers that text as a download, exactly as it was saved. A tab that was open at the time still has the office, and says to download a backup before reloading. After a reload it shows the sample town, and says so. The next change sets the text aside, and from then on the backups offer each such text, oldest first. *Only tested.*

## What is proved, and what is only tested

`stet prove` checks the rules marked as proved, for any entries. Most of the claims are in site/src/rules. The proofs stop here:

- **They cover functions, and not the buttons that call them.** A button could pass the wrong block, or change this week's entries directly. That each control makes the right edit is only tested. But no button can make regulars' hours or fixed blocks clash, since that rule is on their type, or skip a yes that's proved to be needed (app.stet).
- **An *everyday edit* is whatever a control passes to `desk.change`,** so one that's added later is covered too. That's every change but closing, setting the date after a question, settling afresh, removing a vendor, replacing the office, undo and redo. None changes a past week or ends the issue. None fixes a block without reasons, or changes a fixed block except by handing it back or removing its request or pitch.
- **Only desk.stet saves the office,** but no claim stops a new way of saving from being added there, or a button from closing the week in place of its everyday edit. So each everyday control is also tested on an office with past weeks.
- **Releasing and saving a pitch are only partly proved.** That releasing leaves other regular hours alone is proved of an inner step. It isn't proved that either leaves the hand-backs alone, or that releasing leaves the requests alone.
- **All that the page draws or prints is only tested.** The pieces that the board is given to draw as worked are proved to be just the unreleased regular hours, the fixed blocks and the awards. The cards were checked in Chromium's print styles, and not on paper.
- **Most claims say nothing about a call that panics.** Settling is proved to end.

As a check on the claims themselves, generated towns are compared with a plain model that goes round the room (rules/model.tests). Some are closed three times, and others are issued and then compared after each of nine late edits. After each event in a page test, a `tested claim` checks that the office would be read back unchanged.

## Limits

- Blocks are whole hours from 7:00 to 19:00. A release or a hand-back covers a whole block, for one week.
- Names that only look the same, as with a doubled space, count as different.
- A closed week keeps its totals, and not its board. So a reopened week is settled from today's entries and ticks, without its kept reasons, and closing it again may not record who really sold. Check it against the cards first, and tick next week's absences again afterwards. Undo does bring a week back whole, while it's still on offer.
- While the save is damaged, opening a backup that's identical to the tab's office saves nothing. The warning stays until the next change.
- A browser that's killed can lose its last minute of saves.
- A browser has room for about 5 MB. With 200 vendors, 2,800 requests and five years of records, an issued week took 3.4 MB, of which the kept reasons were 0.8.
- Reload every tab after the page is updated. One that has an older page drops what it doesn't know when it saves, such as the issue, its reasons, the ticks or that the office was replaced. It also can't read an office where a fixed block has an away regular's hours.

## The code

In site/src, rules/ has no vars or views, desk.stet holds what's saved, board/ is the board, and screens/ has the other tabs.

| To change | Start in |
|-|-|
| Who gets what | rules/week.stet, rules/turns.stet and rules/standing.stet |
| What the screens say has become of a request | rules/fates.stet |
| The issue, and what an edit takes from it | rules/issuing.stet |
| Closing a week, or setting the date | rules/calendar.stet, close_week.stet and set_week.stet |
| When a dialog closes by itself | dialogs.stet and editions.stet |

A module's tests are beside it. Page tests of a rule that crosses screens are in a file named for that rule, such as away.tests. The tests share the offices in rules/offices.tests, the generators in rules/towns.tests and the page steps in staff.tests.

The page uses Stet's look, icons, data table, sortable list, undo, file button, dialogs, toasts, tabs, popover, tooltips, shortcuts and MultiSelect. It leaves these parts:

- It doesn't use extra/data_table for the board, which is a timeline to draw on and has no cells. The shares use it.
- It doesn't use extra/sortable/dragging for drawing, since that lifts a thing that's already there, and makes a finger rest first.
- It doesn't use extra/panes, since the board scrolls with the page and stacks on a phone.
- It doesn't use avatar, since that takes its colour from the name, and a vendor's colour has to match their blocks.
