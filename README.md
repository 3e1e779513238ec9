# Vendor Pitch Week

A street newspaper's weekly board. Staff draw each vendor's regular hours and ranked requests, and the page shares out the pitches in turns, explains every answer and prints pocket cards. It has no server, and keeps everything in the browser.

It's written in Stet, whose pages are experimental. It has only been tried in Chromium.

    stet run --watch    # serves the page, and prints its address
    stet test           # needs Node 22.15 or later, and Chromium
    stet prove
    stet release        # writes the site to site/dist

## Using it

The first visit shows a made-up town. "Start your own" clears it.

1. **Setup:** add the vendors and pitches, and mark which pitches are too close.
2. **Board:** choose a vendor and drag across a pitch's hours, or use "Add hours". Regular hours and busy hours are drawn in the same way. Drag a vendor's requests to rank them. Click a block to see why it went as it did, or to change, release or remove it. Tick "Away this week" for a vendor who's ill or on holiday. The week is settled again after each change, and "Watch it settle" replays it.
3. **Turns** has the reasons for every answer, **Shares** shows who has the busy hours, and **Cards** prints and issues the cards. Once they're issued, the week stands: fixed blocks have a pin on the board, and clicking one offers to hand it back. Cards marks those that need reprinting, and their number shows at the top of every screen.
4. **Issue again after reprinting.** The marks compare with the cards that were last issued, so until then a reprinted card can go wrong without being marked.
5. **Cancel a hand-back that only made way for a returning regular,** once they're back. Otherwise its vendor gets none of those hours on another pitch, and they don't count as missed.
6. **Close the week** records how everyone fared, which sets the next pick order. To reopen one, set the date back in Setup, but see "Limits" first.

The last 100 changes can be undone, until the page is reloaded or another tab makes a change. The box at the top right downloads and opens backups.

## The owner's rules

The brief leaves these out, and the owner has decided them.

- **First pick** goes to whoever had the fewest busy hours a week over the last four closed weeks, counting regular hours. A tie goes to whoever missed more hours a week, and then to whoever did worse in the latest of their weeks that differed, however long ago: more hours missed, or else fewer busy hours. Where one vendor's recorded weeks run out, their earliest stands in for those that they lack, and a vendor with none counts as having had no hours and missed none. If none differed, it goes to whoever was added first. So having more weeks on record never decides a tie by itself, even for someone who has always missed out. A week away isn't counted, and a newcomer starts near the front, as does someone who was away for all four weeks.
- **Refusals don't count for more.** Missed hours only break ties, so that asking for everything can't outweigh having the busy hours. The cost is that a regular with one busy hour loses a quiet block every week to a vendor with none. And a refusal isn't recorded if a fallback fills those hours, so where the fallback is just as busy, the same vendor is refused every week.
- **An award is contested** just when it shuts out an hour that another vendor's request could have had, on the same pitch or one too close. Those are the hours of each stretch of that request which the unreleased regular hours leave free (on its pitch, on pitches too close, and for its own vendor), if the stretch is the whole request or at least the useful length. The week's other awards make no difference until they're fixed. A hopeless request is still answered and explained, and its hours can still count as missed.
- **A turn** lasts until the vendor wins a contested block or has no requests left, so a refusal doesn't use one up. Each round goes in the same order.
- **A second regular who'd be too close is refused,** whether the hours or the mark came second, and the page names whose hours are in the way.
- **Setting the date back reopens a week.** If there are records of the chosen week or later ones, the page asks first, and says how many closed weeks will be forgotten. Accepting removes just those records and sets the date, as one step that can be undone. Releases and cleared requests don't come back. Unless reopening keeps the issue, the question says that fixed blocks, hand-backs and that week's "Away" ticks won't either, so the board may differ from the cards. It also names anyone who's ticked now, and says that they'll be away in the reopened week. It goes if another tab changes the records, the issue or the ticks.
- **A week counts once.** Closing it replaces any records of the same week. An office that was saved with doubled or later records opens as it is. There, a doubled week is one week in the question above, and the week that was closed last counts as the latest, whatever its date.
- **Past records change only** by closing, reopening, removing a vendor, replacing the office, undo or redo.
- **A form only ever changes the vendor, pitch or block that it was opened for.** It closes, saving nothing, when its vendor, chosen pitch or block is removed, or when another tab replaces the office with a different one, or undoes or redoes that. Ordinary edits in another tab, such as renaming, leave it open.

### An issued week

- **Issuing fixes every award on the board,** and changes nobody's hours. Printing alone fixes nothing. Until then, any change settles the whole week again.
- **A fixed block stays exactly as issued** until it's handed back, its request, vendor or pitch is removed, the week is settled afresh, the issue ends, or the office is undone, redone or replaced. The rules on regulars' hours, pitches too close and double booking cover it too.
- **Refused and new requests are waiting.** After each change they're settled in turns, for the hours that regulars and fixed blocks leave. Issuing again fixes their awards too.
- **Turns carry on.** A fixed block stays contested or not, as when it was fixed. Whoever now holds the fewest contested blocks, fixed ones included, is heard next, with ties in pick order. Only waiting requests are rivals, and fixed blocks and hand-backs limit what they could have had, as regular hours do.
- **A whole fixed block can be handed back,** which frees it. Its request isn't heard again that week, but is kept for the next. None of that vendor's requests gets those hours, on any pitch, and they don't count as missed. A vendor left with no hours and none missed has no record of the week, as if they were away. Cancelling a hand-back makes the request wait like any other.
- **Removing a request, vendor or pitch** removes its fixed blocks and hand-backs.
- **These edits are refused,** naming whose block is in the way: changing the pitch or hours of a fixed or handed-back request, and adding or moving regular hours, taking back a release or marking pitches too close so that a fixed block would clash.
- **A card is marked** while its vendor's blocks differ from their last issued card, in day, hours, pitch, or the pitch's name or directions. A vendor added since then had no blocks. Issuing again clears the marks.
- **Issuing keeps each answer's round and reasons, word for word.** Turns and the block's dialog show them under "When issued", as well as what they say now. They're kept until that request is moved, resized, removed or handed back, the week is settled afresh, or the issue ends. Issuing again replaces them for newly fixed blocks, adds them for answers that have none, and leaves the rest. They survive reloads and backups, and change no award, card or mark. Older saves open with none, and a block that was already fixed in one never gets any.
- **"Settle afresh"** asks first, and then unfixes every block. Hand-backs stay, and marks still compare with the cards last issued.
- **Closing ends the issue,** with its fixed blocks, hand-backs and marks, and records the board as shown. Setting the date to another week ends it too, and asks first.
- Older saves and backups open as not issued. One whose fixed blocks clash, or aren't part of their requests, isn't read.
- Handing back a trimmed block excuses just its own hours. The rest of what was asked for still counts as missed.
- A block that's handed back no longer counts among its vendor's contested blocks.
- The rest of a trimmed fixed block's request can't be asked for again while that request stands, even if those hours come free.
- Closing without "Keep everyone's requests" clears handed-back requests with the others.
- Released regular hours may be moved over a fixed block, since nobody is working them. They then can't be taken back.
- Renaming a vendor marks no card, and nor does a change to just its "Released", "Handed back" or "Not this time" lines.
- Reopening the board's own week, in an office that has a record of it, keeps the issue.

### Away this week

- **A vendor who's away has no hours that week, and no record of it.** They can be ticked as away before or after the cards are issued.
- **Their regular hours count as released,** including any drawn meanwhile.
- **Their requests keep their ranks,** but aren't heard, aren't anyone's rivals, and don't count as missed.
- **They keep their place in the pick order,** labelled "Away". Turns and their blocks on the board say that they're away. Their card says "Away this week", and lists nothing. Cards are marked as usual.
- **Unticking brings them back.** Their requests are heard again, and their regular hours are theirs again, except any that they'd released separately.
- **Going away and coming back deletes none of their requests or regular hours, and changes no rank.** Each is one step that can be undone.
- **Closing records nothing for them, and clears the tick.** Setting the date leaves it alone, as it does releases.
- Older saves and backups open with nobody away.
- **Going away hands back the vendor's fixed blocks.** Coming back cancels just those hand-backs, so the requests wait like any others, and may not win the same hours. Undo makes them fixed again. A block that was handed back separately stays handed back.
- **Coming back is refused while a fixed block clashes with the vendor's regular hours,** as taking back a release is, and the page names whose block is in the way. That can happen if the cards were issued while they were away. Hand that block back, release those regular hours, or settle afresh, and then untick.
- An away vendor's regular hours may be drawn or moved over a fixed block, since nobody is working them. A separate release still can't be taken back from under one.

## The rules

### Proved

These hold for any entries. Most of the claims are in site/src/rules. A request is *waiting* if it isn't fixed or handed back, and its vendor isn't away.

**Settling** (week.stet, from the entries to the settlement)

- A vendor who's away has no hours. Their requests aren't heard, and are nobody's rivals.
- A regular who isn't away keeps all the hours that they haven't released, and nobody else is given them. Every fixed block is on the board as it was issued. Every other block is part of a waiting request, by that vendor and for that pitch, and has no hour that its vendor handed back.
- Two pitches that are too close are never awarded at the same time. Nor is one pitch given to two vendors, or one vendor put in two places. That covers fixed blocks.
- An award is contested just when it shuts out an hour that another vendor's waiting request could have had, as the owner's rule defines that.
- No vendor is heard while another who's still waiting for an answer holds fewer contested blocks, fixed ones included.
- Among vendors who hold equally many, whoever fared worst over the last four closed weeks is heard first. Ties follow the owner's rule. Each vendor's requests are heard in their own order. The pick, rank and round recorded with each answer are the true ones.
- Vendors whose recorded weeks are all alike, and who each have one among the last four, pick in the order that they were added (standing.stet).
- Every waiting request is answered exactly once. If all its hours are free, it gets them. Otherwise it gets its longest free stretch, or the earlier of two, and is refused only if no stretch is of the useful length.
- The blocks recorded as being in a request's way are just the held hours, fixed blocks and earlier awards that clash with it, and its vendor's hand-backs that overlap it. There's at least one whenever it's trimmed or refused.

**Issuing** (issuing.stet and reprints.stet)

- Issuing changes nobody's hours. It fixes every award, contested or not as it was, keeps the hand-backs and who's away, and leaves no card marked.
- Each block that issuing fixes keeps the explanation of the answer that gave it. Each refusal keeps its own, unless it has one already, and loses it once its request is fixed. The round and the words in an explanation are only tested.
- A vendor's card is marked just when the week is issued and their blocks differ from that card, in day, hours, pitch, or the pitch's name or directions.
- Handing back moves just that block from the fixed blocks to the hand-backs, and cancelling removes just that hand-back. Settling afresh unfixes every block, drops the kept reasons, and changes nothing else.
- Of the edits below, a refusal's reasons are dropped just by moving or removing its request, removing its vendor or pitch, or ending the issue.

**Going away and coming back** (edits.stet and ground.stet)

- Neither changes any request, rank, regular hours, separate release or past week, or whether anyone else is away.
- Going away hands back just that vendor's fixed blocks, and nobody who's away ever has one. Coming back cancels just those hand-backs, and leaves every fixed block alone.
- Coming back is refused just when a fixed block clashes with regular hours that the vendor hasn't released separately, and then nothing changes.
- Editing blocks or pitches, issuing, handing back, settling afresh and reopening a week leave the ticks alone. Removing a vendor takes just their own.

**Counting and closing** (tally.stet, standing.stet and edits.stet)

- A vendor's hours, busy hours and missed hours are counted exactly, and so are their totals over the last four closed weeks. A vendor who's away misses none.
- Closing a week records those counts for just the vendors who had hours, or asked for some that they didn't hand back, and never for one who's away. That week then has exactly one record. Closing keeps the other weeks' records, moves the date on by seven days, gives every regular their released hours back, ends the issue, clears the ticks, and keeps or clears the requests as chosen. Nothing else changes.
- Reopening a week sets the date, removes just the records of that week and later ones, ends the issue if it's another week, and changes nothing else. The count of weeks to forget is zero just when there are no such records.

**Editing** (ground.stet, edits.stet, roster.stet and ids.stet)

- Adding, moving or removing one block leaves every other block, release and too-close mark alone. A moved block keeps its rank or its release.
- Releasing regular hours, or taking them back, changes no too-close mark. That it leaves other blocks alone is only partly proved (see "Where the proofs stop").
- Adding or moving a block is refused in just these cases:
  - Its vendor or pitch has gone.
  - Regular hours would clash with other regular hours.
  - Regular hours would clash with a fixed block, and they aren't released and their vendor isn't away.
  - A fixed or handed-back request would change.
  - A request would overlap another of that vendor's for the same pitch.
- Renaming a vendor changes just that name, and adding one leaves the others alone.
- Saving a pitch gives it the name and directions that were typed, and just the neighbours that were chosen and still exist. It changes no other pitch, and no requests, regular hours or busy hours. Saving or removing one keeps the marks between all other pitches.
- Removing a vendor or a pitch removes just their own blocks, fixed and handed-back ones included, and a vendor's past shares and issued card. Removing a request takes just its own fixed block or hand-back. Drawing busy hours changes just the hours that were drawn.
- A saved office or a backup is only read if it's sound, and every edit above keeps it sound. That means that no id is used twice or could be given out again, and every block's vendor and pitch exist. It also means that a fixed or handed-back block is part of its request, is that request's only one, and is in an issued week.

**Past weeks and fixed blocks** (desk.stet and app.stet, in site/src)

An *everyday edit* is any change but closing, setting the date after a question, settling afresh, removing a vendor, replacing the office, undo and redo. In the code it's whatever is passed to `desk.change`, so one that's added later is covered too.

- No everyday edit changes a past week or ends the issue.
- No everyday edit changes a fixed block or its reasons, except by handing it back or removing its request or pitch. Nor does one fix a block without reasons.
- Setting the date forgets closed weeks or ends the issue only after a yes to a question. Settling afresh and replacing the office need a yes too.

### Where the proofs stop

- Apart from the rules under "Past weeks and fixed blocks", the proofs cover functions, and not the buttons that call them. A button could pass the wrong block, or change this week's entries directly. But no button can make regulars' hours or fixed blocks clash, since that rule is on their type.
- Releasing is proved to leave other regular hours alone, and taking back a release to be refused just when it clashes with a fixed block. But that's proved of an inner step (ground.stet), and not of the whole edit that the page makes.
- It isn't proved that releasing or saving a pitch leaves the hand-backs alone, or that releasing leaves the requests alone.
- Only desk.stet saves the office. No claim stops a new way of saving from being added there, or a button from closing the week, say, in place of its everyday edit. So each everyday control is also tested on an office with past weeks.
- That the page asks before the date leaves an issued week, or goes back to a closed one, is only tested.
- The pieces that the board is given to draw as worked are proved to be just the held hours, the fixed blocks and the awards (board/layout.stet). Nothing is proved about the drawing itself.
- A card warns its vendor off refused, released and handed-back blocks. For each one, the hours to warn of are proved to be just those when the vendor doesn't have that pitch (absences.stet). Choosing those blocks is only tested.
- Settling is proved to end. But most claims say nothing about a call that panics.

### Checked at run time

Whatever is read from the browser or from a backup is checked for its ids, for blocks that are out of range, for regulars or fixed blocks that clash, for a fixed block whose vendor is away, and for fixed blocks or hand-backs that aren't part of their requests, and isn't used if it fails. A backup is also refused if its date isn't a Monday, a busy hour is outside the day, its ids are running out, a past share is impossible, a share, an issued card or an "Away" tick belongs to nobody, or a refusal's reasons have no request or no issue. Past totals that are possible are taken on trust, and so are what the issued cards and the kept reasons said, which fixed blocks were contested, and which hand-backs were made by going away.

### Only tested

- That each control makes the right edit, including ranking by drag and edits from two tabs. After each event in a page test, a `tested claim` in desk.stet checks that the office would be read back unchanged.
- That a form closes when it has to, and so only changes what it was opened for. Every form and question is tried against replacing the office, undo and redo, and a vendor's form in a tab that missed the steps between.
- That vendors who keep asking for the same hours, and are otherwise level, have them in strict turns over the weeks, so long as losing costs them hours or busy hours.
- That adding or removing a request which regular hours alone would refuse changes nobody's hours that week. It's proved that such a request contests nothing, and generated towns are settled with and without it.
- That, before the cards are issued, going away gives everyone else the week that clearing the vendor's blocks would.
- That the tick box goes with the chosen vendor, that setting the date without a question leaves it alone, and all that the pick order, the board, Turns and the card say about being away.
- That the page asks about the date just when there are records to forget or an issue to end, and all that the question says.
- That "When issued" shows the reasons that were kept for that request. Generated towns also check how long they're kept, after each late edit.
- Whom a refusal names, what's said beside a marked card, and which cards are printed.
- Which names are accepted, and so that a valid vendor or pitch isn't refused.
- Undo, saving, the warning about unreadable text and downloading it, and that a backup reads back as it was written.
- The wording of the reasons, and all that the page draws or prints. The cards were checked in Chromium's print styles, and not on paper.

As a check on the claims themselves, generated towns are also compared with a plain model that goes round the room (rules/model.tests). Each has three vendors, three pitches, three days, past weeks, releases, too-close marks and perhaps a vendor away, and is closed three times. Others are issued, and compared after each of nine late edits, which include hand-backs, going away, coming back, issuing again and settling afresh.

### Limits

Blocks are whole hours from 7:00 to 19:00. The useful length starts at two hours. Names that only look the same, as with a doubled space, count as different. A release or a hand-back covers a whole block, for one week. A vendor can't ask twice for the same hour of a pitch, but may ask for another pitch then, as a fallback.

A closed week keeps its totals, and not its board. So a reopened week is settled from today's entries, without its releases, cleared requests, fixed blocks, hand-backs, kept reasons or "Away" ticks, and with whoever is ticked now away. Closing it again records that board, which may not be who sold, and clears those ticks. Check it against the cards first, and tick next week's absences again afterwards. Undo does bring a week back whole, while it's still on offer.

An open form takes in another tab's changes to the fields that haven't been changed in it. One that has to close says so, and a yes-or-no question also goes when the office is replaced. A form for busy hours has no vendor, and a pitch's form outlasts a neighbour. If two tabs change the very same field, the last to save wins. A tab that has missed a save refuses its next change, catches up and says so.

A tab that still has an older page may not know of the issue, its reasons, who's away or that the office was replaced, and drops what it doesn't know if it saves. It can't read an office where a fixed block has an away regular's hours. So reload every tab once.

A browser has room for about 5 MB. With 200 vendors, 2,800 requests and five years of records, an issued week took 3.4 MB, of which the kept reasons were 0.8.

A browser that's killed can lose its last minute of saves. If what's saved can't be read, a warning offers that text as a download, exactly as it was saved. A tab that was open at the time still has the office, and says to download a backup before reloading. After a reload it shows the sample town, and says so. The next change sets the unreadable text aside in the browser, and from then on it's offered among the backups. If that has happened more than once, each text is offered, oldest first.

## The code

In site/src, rules/ has no vars or views, desk.stet holds what's saved, board/ is the board, and screens/ has the other tabs.

The page uses Stet's look, icons, data table, sortable list, undo, file button, dialogs, toasts, tabs, popover, tooltips, shortcuts and MultiSelect. It leaves these parts:

- extra/data_table for the board, which is a timeline to draw on and has no cells. The shares use it.
- extra/sortable/dragging for drawing, since that lifts a thing that's already there, and makes a finger rest first.
- extra/panes, since the board scrolls with the page and stacks on a phone.
- avatar, since it takes its colour from the name, and a vendor's colour has to match their blocks.
