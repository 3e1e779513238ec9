// The issue: what stands from when the cards are issued until the board leaves that week.
//
// It has four parts. The Office has `issued_cards` and `kept_reasons`. The Ground has `fixed` and
// `handed_back`, so that its claims can keep those blocks from clashing with regular hours. An edit
// needn't remember them: it calls `end_issue`, or a `forget_` function for whatever it removes.
import ./blocks { Block, BlockId, VendorId }
import ./explain
import ./ground { Explanation, Fixed, Ground }
import ./hours { Length }
import ./ids
import ./office { Office }
import ./promises
import ./reprints
import ./turns { Decision, Settlement }
import ./week

spec fn only_the_issue_differs(was: Office, now: Office) -> Bool {
  now.ground.regulars == was.ground.regulars
    and now.ground.close == was.ground.close
    and identical(now.ground.away, was.ground.away)
    and identical(was, Office {
      ..now,
      ground: was.ground,
      issued_cards: was.issued_cards,
      kept_reasons: was.kept_reasons,
    })
}

// Fixes every award on the board, and notes what the cards say and the reasons for each answer.
pub fn issue_cards(edit entered: Office) {
  spec was = old entered
  claim ids.stay_sound(was, entered)

  // Nobody's hours change, and every award is now fixed, contested or not as it was, and with its
  // reasons.
  claim week.settle(entered).awards == week.settle(was).awards
  claim entered.ground.immovable() == week.settle(was).awards
  claim entered.ground.fixed == was.ground.fixed + newly_fixed(week.settle(was).decisions, was)
  claim only_the_issue_differs(was, entered)
    and entered.ground.handed_back == was.ground.handed_back
  claim identical(entered.kept_reasons, kept_reasons_after(week.settle(was).decisions, was))

  // No card is marked.
  claim entered.issued_cards is some(lines) and every vendor: VendorId {
    reprints.is_card_right(vendor, lines, entered, week.settle(was).awards)
  }

  settled = week.settle(entered)
  awards = newly_fixed(settled.decisions, entered)
  entered.kept_reasons = kept_reasons_after(settled.decisions, entered)
  entered.issued_cards = reprints.card_lines(entered, settled.awards)
  entered.ground.fix(awards)
  proof fixing_stays_sound(was, entered, settled, awards)
  prove entered.ground.immovable() == settled.awards
  prove if week.settle(entered) returns again { again.awards == settled.awards } by {
    if week.settle(entered) returns after {
      the_refused_stay_refused(was, entered, settled, after, awards)
    }
  }
}

fn newly_fixed(heard: [Decision], entered: Office) -> List<Fixed> {
  claim result.map(it => it.block) == heard.filter_map(it => it.award)
  claim every it in result { is_as_heard(it, heard, entered) }

  var awards = List<Fixed>()
  for decision in heard {
    block = decision.award else continue
    explanation = explain.explanation(decision, heard, entered)
    awards.push(Fixed { block, is_contested: decision.is_contested, explanation })
  }

  awards
}

spec fn is_as_heard(fixed: Fixed, heard: [Decision], entered: Office) -> Bool {
  any it in heard {
    it.award == fixed.block
      and it.is_contested == fixed.is_contested
      and fixed.explanation == explain.explanation(it, heard, entered)
  }
}

// A request that's refused again keeps the reasons that it was first given. One that has won has
// its reasons on its fixed block.
fn kept_reasons_after(heard: [Decision], entered: Office) -> Map<Block, Explanation> {
  claim every request: Block {
    has_won = heard.any(it => it.ask.request == request and it.award is not none)
    result.has(request)
      == (not has_won
        and (entered.kept_reasons.has(request) or heard.any(it => it.ask.request == request)))
  }

  claim every request, reasons in result { is_first_refusal(request, reasons, heard, entered) }

  var kept = entered.kept_reasons
  for done, decision in heard {
    invariant every request: Block {
      kept.has(request)
        == (entered.kept_reasons.has(request)
          or heard[..done].any(it => it.ask.request == request and it.award is none))
    }

    invariant every request, reasons in kept { is_first_refusal(request, reasons, heard, entered) }

    if decision.award is none and not kept.has(decision.ask.request) {
      kept[decision.ask.request] = explain.explanation(decision, heard, entered)
    }
  }

  winners = heard.filter(it => it.award is not none)
  kept.retain((request, _) => not winners.any(it => it.ask.request == request))
  kept
}

spec fn is_first_refusal(
  request: Block,
  kept: Explanation,
  heard: [Decision],
  entered: Office,
) -> Bool {
  if entered.kept_reasons.get(request) is some(earlier) { return kept == earlier }
  any it in heard {
    it.ask.request == request and kept == explain.explanation(it, heard, entered)
  }
}

// Unfixes every block. The week is still issued, and the cards are still in pockets.
pub fn settle_afresh(edit entered: Office) {
  spec was = old entered
  claim ids.stay_sound(was, entered) and only_the_issue_differs(was, entered)
  claim entered.ground.fixed.is_empty() and entered.kept_reasons.is_empty()
  claim entered.ground.handed_back == was.ground.handed_back
    and entered.issued_cards == was.issued_cards

  entered.ground.unfix_all()
  entered.kept_reasons.clear()
}

pub fn hand_back(edit entered: Office, request: BlockId) {
  spec was = old entered
  claim ids.stay_sound(was, entered) and only_the_issue_differs(was, entered)
  claim entered.issued_cards == was.issued_cards
    and identical(entered.kept_reasons, was.kept_reasons)
  claim if was.ground.fixed.find_where(it => it.block.id == request) is some(at) {
    entered.ground.fixed == was.ground.fixed[..at] + was.ground.fixed[at + 1..]
      and entered.ground.handed_back == was.ground.handed_back + [was.ground.fixed[at].block]
  } else {
    identical(entered, was)
  }

  entered.ground.hand_back(request)
}

pub fn cancel_hand_back(edit entered: Office, request: BlockId) {
  spec was = old entered
  claim ids.stay_sound(was, entered) and only_the_issue_differs(was, entered)
  claim entered.issued_cards == was.issued_cards
    and identical(entered.kept_reasons, was.kept_reasons)
  claim entered.ground.handed_back == was.ground.handed_back.filter(it => it.id != request)
  claim entered.ground.fixed == was.ground.fixed

  entered.ground.cancel_hand_back(request)
}

pub spec fn is_unissued(entered: Office) -> Bool {
  entered.issued_cards is none
    and entered.ground.fixed.is_empty()
    and entered.ground.handed_back.is_empty()
    and entered.kept_reasons.is_empty()
}

pub fn end_issue(edit entered: Office) {
  claim is_unissued(entered) and only_the_issue_differs(old entered, entered)

  entered.issued_cards = none
  entered.kept_reasons.clear()
  entered.ground.clear_issued_blocks()
}

// Only the reasons for these requests' refusals have gone.
pub spec fn drops_reasons(was: Office, now: Office, is_gone: fn(Block) -> Bool) -> Bool {
  every request: Block {
    now.kept_reasons.get(request)
      == if is_gone(request) { none } else { was.kept_reasons.get(request) }
  }
}

// These requests are being removed, and take their fixed blocks, hand-backs and reasons with them.
// The issued cards still have their lines, which is what marks those cards.
pub fn forget_requests(edit entered: Office, is_gone: fn(Block) -> Bool) {
  entered.kept_reasons.retain((request, _) => not is_gone(request))
  entered.ground.remove_issued_blocks(is_gone)
}

// This request is being moved or resized, so the reasons for refusing it no longer apply.
pub fn forget_reasons(edit entered: Office, request: Block) {
  entered.kept_reasons.swap_remove(request)
}

// This vendor is being removed, so there's no card of theirs to reprint.
pub fn forget_card(edit entered: Office, vendor: VendorId) {
  if edit entered.issued_cards is some(lines) { lines.retain(line => line.block.vendor != vendor) }
}

// The rest are lemmas, for issuing.

// `now` is `was` with this settlement's awards fixed.
spec fn fixes(was: Office, now: Office, settled: Settlement, added: [Fixed]) -> Bool {
  only_the_issue_differs(was, now)
    and now.ground.handed_back == was.ground.handed_back
    and now.ground.fixed == was.ground.fixed + added
    and added.map(it => it.block) == settled.decisions.filter_map(it => it.award)
}

// These are the claims of `week.settle` that the lemmas need.
spec fn answers(settled: Settlement, entered: Office) -> Bool {
  settled.awards == entered.ground.immovable() + settled.decisions.filter_map(it => it.award)
    and is_permutation(settled.decisions.map(it => it.ask.request), entered.waiting())
    and promises.give_way_to_earlier(entered.ground, settled.decisions)
    and every decision in settled.decisions {
      promises.gives_what_it_can(decision, entered.useful_length)
        and promises.has_true_reasons(entered.ground, settled.awards, decision)
    }
}

proof fn fixing_stays_sound(was: Office, now: Office, settled: Settlement, added: [Fixed]) {
  require answers(settled, was) and fixes(was, now, settled, added) and now.issued_cards is not none
  claim ids.stay_sound(was, now)

  prove every it in added {
    was.requests.any(request => promises.is_part_of(it.block, request))
  }

  if ids.are_sound(was) and ids.is_issue_sound(was) {
    prove every id: Int { ids.promises_for(now, id) <= 1 } by {
      fixed_at_most_once(settled.decisions, id)
      prove added.count(it => Int(it.block.id) == id)
        == added.map(it => it.block).count(it => Int(it.id) == id)

      // A request that's already fixed or handed back isn't heard, so it isn't fixed again.
      prove ids.promises_for(was, id) == 0 or was.waiting().count(it => Int(it.id) == id) == 0
    }
  }
}

proof fn fixed_at_most_once(decisions: [Decision], id: Int) {
  require every it in decisions {
    if it.award is some(award) { award.id == it.ask.request.id }
  }

  claim decisions.filter_map(it => it.award).count(it => Int(it.id) == id)
    <= decisions.map(it => it.ask.request).count(it => Int(it.id) == id)

  if not decisions.is_empty() { fixed_at_most_once(decisions[..decisions.size - 1], id) }
}

// Whatever was in a refused request's way is now fixed, so it's still in the way.
proof fn the_refused_stay_refused(
  was: Office,
  now: Office,
  before: Settlement,
  after: Settlement,
  added: [Fixed],
) {
  require answers(before, was) and fixes(was, now, before, added) and answers(after, now)
  require now.ground.immovable() == before.awards
  claim after.awards == before.awards

  prove every at, again in after.decisions { again.award is none } by {
    request = again.ask.request
    prove now.waiting().has(request)
    prove was.waiting().has(request)
    if before.decisions.first_where(it => it.ask.request == request) is some(first) {
      // It was refused the first time, or it would be fixed and not waiting.
      prove first.award is none
      board = before.awards + after.decisions[..at].filter_map(it => it.award)
      proof still_in_the_way(was.ground, now.ground, before.awards, board, first)
      proof more_in_the_way_gives_no_more(first, again, was.useful_length)
    }
  }
}

proof fn still_in_the_way(
  was: Ground,
  now: Ground,
  awards: [Block],
  board: [Block],
  first: Decision,
) {
  require promises.has_true_reasons(was, awards, first)
  require now.close == was.close and now.handed_back == was.handed_back
  require every block in awards { board.has(block) }
  claim every block in first.in_the_way {
    promises.in_the_way_of(first.ask.request, now, board).has(block)
  }
}

proof fn more_in_the_way_gives_no_more(first: Decision, again: Decision, useful: Length) {
  require promises.gives_what_it_can(first, useful) and promises.gives_what_it_can(again, useful)
  require first.ask.request == again.ask.request and first.award is none
  require every block in first.in_the_way { again.in_the_way.has(block) }
  claim again.award is none
}
