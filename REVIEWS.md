# Reviews

## 8 January 2027, of d6ca561

I drove the built page in Chromium. In 45 generated towns I made 1,125 random steps (ticking, unticking, issuing, handing back, releasing, removing, settling afresh, closing and reloading), and compared the cards, marks, shares and records with a model of my own. They all agreed, but that model copied the page's way of breaking the last ties, which is bug 1.

I also tried two tabs, a backup opened twice or cut short, replacing the office and undoing that, full storage, dragging off a track, reranking while away, odd and long names, far dates and the print styles, and found nothing wrong. With 200 vendors, 2,800 requests and five years of records, the slowest step took 3 seconds.

### Bugs

**1. A week away moves a vendor past someone who's level with them.**

- **Input:** Add Ann and then Bob, in the week of 8 March 2027. Station and Market are busy on Mon 8–11. Ann is the regular at Station then, and Bob at Market. Close the week. Tick Bob as away, and close again. Both now ask for Library, Tue 10–13.
- **Right answer:** Ann picks first and gets Library, as she does if Bob is never ticked. Each had 3 busy hours and none missed in every week that they worked. README.md says "A week away isn't counted", and that if none of their weeks differed, first pick goes to whoever was added first. The ticket was written so that being away wouldn't jump the pick order.
- **What it did:** The order is Bob, Ann, with "3.0 h a week" beside both. Bob gets Library, and Ann is refused "by an earlier pick". If the requests are held back for six more equal weeks, Bob is still first and still wins.
- **It can also cost the vendor their place.** Cal is the regular at Station, Mon 8–11, and Ann and Bob both ask for those hours. Close, tick Ann, and close again. The order is Bob, Ann, Cal, where without the tick it's Ann, Bob, Cal. A test in rules/standing.tests wants the longer wait to go first, as here, but the owner's rule doesn't say so.

**2. "Add hours" stays open when its vendor or pitch is removed.** This is minor, and harms nothing that's saved.

- **Input:** Choose Bob and click "Add hours". In another tab, remove Bob. Or choose "Busy", click "Add hours" and pick Market, and remove Market in the other tab.
- **Right answer:** The form closes. README.md says that an open form "closes if its block, pitch or vendor is removed".
- **What it did:** The first form stays, headed "Add a request for A former vendor", and refuses Add. The second stays with a blank pitch, and Add closes it as if it had worked, with nothing drawn and no warning.

### For the owner to decide

Each of these follows README.md, but could hurt a vendor. *The usual entries* are those of the ticket "Away this week".

1. **Should ticking and then unticking leave a vendor's blocks unfixed?** Only Bob asks for Station, Mon 8–11. Issue, tick Bob, and untick him. He has Station and no card is marked, but the block has lost its pin. When Ann then asks for those hours she gets them, and Bob's card is marked "No pitch this week". Undo, in place of unticking, would have kept it fixed.
2. **Should four weeks away give first pick?** Ann has 1 busy hour a week and Bob has 2, so Ann is first. After Bob's fourth week away he counts as a newcomer, and goes ahead of her.
3. **Should a reopened week have its own ticks?** With the usual entries, tick Ann, close, reopen 8 March and close again. Ann is now recorded as having worked Station, and Bob as not. The other way round, a tick meant for 15 March goes back to 8 March, where closing drops Ann's true record and clears the tick. The question before reopening warns of releases and cleared requests, but not of ticks.
4. **Should a vendor who makes way for a returning regular count as missing out?** Cal is the regular at Library, Mon 8–11, and Ann asks for that and then Market at the same hours. Tick Cal, and issue. Unticking is refused, and the page says to hand back Ann's block. Ann is then refused Market, which is empty, and closing records no missed hours for her. Cancelling the hand-back once Cal is back gives her Market, but the page doesn't suggest that.
5. **Should a reprinted card be marked if it goes wrong again?** Cal is the regular at Library, Mon 8–11, and Ann asks for it. Issue, tick Cal, print the marked cards, and untick him. No card is marked, as the ticket's case 6 asks, but Ann's new card sends her to Cal's pitch, and his says that he's away. Issuing again after the reprint avoids this.

### What's called proved

In a copy, I made releasing also release another block and cancel a hand-back, made saving a pitch cancel a hand-back, and let the date leave an issued week without asking. `stet prove` passed with all three slips. The committed code has none of them. README.md now says where those proofs stop, and that the proved tie-break isn't quite the owner's rule (bug 1).
