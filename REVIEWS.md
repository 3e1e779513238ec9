# Reviews

## 8 January 2027, of d6ca561

I drove the built page in Chromium. In 45 generated towns I made 1,125 random steps (ticking, unticking, issuing, handing back, releasing, removing, settling afresh, closing and reloading), and compared the cards, marks, shares and records with a model of my own. They all agreed, but that model copied the page's way of breaking the last ties, which is bug 1.

I also tried two tabs, a backup opened twice or cut short, replacing the office and undoing that, full storage, dragging off a track, reranking while away, odd and long names, far dates and the print styles, and found nothing wrong. With 200 vendors, 2,800 requests and five years of records, the slowest step took 3 seconds.

### Bugs

**1. A week away moves a vendor past someone who's level with them.**

- **Input:** Add Ann and then Bob, in the week of 8 March 2027. Station and Market are busy on Mon 8–11. Ann is the regular at Station then, and Bob at Market. Close the week. Tick Bob as away, and close again. Both now ask for Library, Tue 10–13.
- **Right answer:** Ann picks first and gets Library, as she does if Bob is never ticked. Each had 3 busy hours and none missed in every week that they worked. README.md says "A week away isn't counted", and that if none of their weeks differed, first pick goes to whoever was added first. The ticket was written so that being away wouldn't jump the pick order.
- **What it did:** The order is Bob, Ann, with "3.0 h a week" beside both. Bob gets Library, and Ann is refused "by an earlier pick". If the requests are held back for six more equal weeks, Bob is still first and still wins.
- **It can also cost the vendor their place.** Cal is the regular at Station, Mon 8–11, and Ann and Bob both ask for those hours. Close, tick Ann, and close again. The order is Bob, Ann, Cal, where without the tick it's Ann, Bob, Cal. A test in rules/standing.tests wants the longer wait to go first, as here, but the owner's rule doesn't say so.

**2. "Add hours" stays open when its vendor or pitch is removed.** This is minor, and harms nothing that's saved.

- **Input:** Choose Bob and click "Add hours". In another tab, remove Bob. Or choose "Busy", click "Add hours" and pick Market, and remove Market in the other tab.
- **Right answer:** The form closes. README.md says that an open form "closes if its block, pitch or vendor is removed".
- **What it did:** The first form stays, headed "Add a request for A former vendor", and refuses Add. The second stays with a blank pitch, and Add closes it as if it had worked, with nothing drawn and no warning.

### For the owner to decide

Each of these follows README.md, but could hurt a vendor. *The usual entries* are those of the ticket "Away this week".

1. **Should ticking and then unticking leave a vendor's blocks unfixed?** Only Bob asks for Station, Mon 8–11. Issue, tick Bob, and untick him. He has Station and no card is marked, but the block has lost its pin. When Ann then asks for those hours she gets them, and Bob's card is marked "No pitch this week". Undo, in place of unticking, would have kept it fixed.
2. **Should four weeks away give first pick?** Ann has 1 busy hour a week and Bob has 2, so Ann is first. After Bob's fourth week away he counts as a newcomer, and goes ahead of her.
3. **Should a reopened week have its own ticks?** With the usual entries, tick Ann, close, reopen 8 March and close again. Ann is now recorded as having worked Station, and Bob as not. The other way round, a tick meant for 15 March goes back to 8 March, where closing drops Ann's true record and clears the tick. The question before reopening warns of releases and cleared requests, but not of ticks.
4. **Should a vendor who makes way for a returning regular count as missing out?** Cal is the regular at Library, Mon 8–11, and Ann asks for that and then Market at the same hours. Tick Cal, and issue. Unticking is refused, and the page says to hand back Ann's block. Ann is then refused Market, which is empty, and closing records no missed hours for her. Cancelling the hand-back once Cal is back gives her Market, but the page doesn't suggest that.
5. **Should a reprinted card be marked if it goes wrong again?** Cal is the regular at Library, Mon 8–11, and Ann asks for it. Issue, tick Cal, print the marked cards, and untick him. No card is marked, as the ticket's case 6 asks, but Ann's new card sends her to Cal's pitch, and his says that he's away. Issuing again after the reprint avoids this.

### What's called proved

In a copy, I made releasing also release another block and cancel a hand-back, made saving a pitch cancel a hand-back, and let the date leave an issued week without asking. `stet prove` passed with all three slips. The committed code has none of them. README.md now says where those proofs stop, and that the proved tie-break isn't quite the owner's rule (bug 1).

## 8 January 2027, of 80c6a08

This is the same code, so the two bugs above still stand. I drove the built page in Chromium, and looked where that review didn't.

In 31 generated towns I made 930 random steps, which included drawing and moving blocks, too-close marks, the useful length, renaming, undo and redo. After each, the rounds and reasons in Turns agreed word for word with a model of my own, which also copied the page's last tie-break. Undo and redo gave back the exact office, and tabs left open on each screen matched a fresh load.

I also tried double clicks, a held Enter key, drawing by touch, reranking by keyboard, typing dates, far time zones, the 100th undo, Undo in a tab that's behind, blocked storage, and cards printed to PDF (A4 and Letter, in dark mode, and one longer than a page). I found nothing wrong. With 300 vendors, 300 pitches, 250 too-close marks and 1,500 regular blocks, the slowest step was a reload, at under 3 seconds.

### Bugs

**3. An open form renames or removes someone else, after another tab replaces the office.** It takes two tabs, and Undo mends it if it's noticed.

- **Input:** Two computers have the same office. Add Eve on one, and download a backup. On the other, add Dee, click her Edit, and change the name to "Dee Smith" without saving. In a second tab there, open the backup, so that Dee has gone and Eve is on the list. Go back to the first tab.
- **Right answer:** The form has closed, and Eve is left alone. README.md says that an open form "closes if its block, pitch or vendor is removed".
- **What it did:** The form stays open, still says "Dee Smith", and gives no warning. Save renames Eve to Dee Smith, and Remove removes Eve.
- **Also seen:** after "Load the sample town", a form for Ann renames Amara. A pitch's form does the same: directions typed for Park were saved on the backup's Bridge, though there the Name field had changed to Bridge.

### For the owner to decide

None of these breaks one of the owner's rules, but each could hurt a vendor.

6. **Should reopening a week bring back its fixed blocks, or warn that it won't?** Only Bob asks for Station, Mon 8–11. Issue, and then Ann asks for it and is refused. Close, and reopen 8 March. Ann now has Station, though Bob's card gives it to him, and no card is marked. Closing again records that Ann sold there and that Bob missed out. The question before reopening warns only of releases and cleared requests.
7. **Should a vendor with a trimmed fixed block be able to ask for the rest?** Cal is the regular at Station, Mon 8–11, and Ann asks for 8–14 and gets 11–14. Issue, and release Cal's hours. A new request from Ann for 8–11 is refused as "already asked for", and her old one can't be shortened. So she can't be given the empty hours without unfixing her block, and closing counts them as 3 hours missed.
8. **Should the reasons outlast issuing?** Vendors will mostly ask why once they have their cards. In that same town, Ann's block says "Cal has Station 8:00–11:00 as a regular" before issuing, and afterwards only that it was trimmed and fixed. With the usual entries, Bob's refusal changes from round 1, "by an earlier pick (1st, to Bob's 2nd)", to round 2, "as a fixed block". Nothing then says why Ann won.
9. **Should names that look the same be refused?** "Ann Lee" can be added again with two spaces, and both cards are then headed "Ann Lee". "O'Neil" can be added again with a curly apostrophe.
