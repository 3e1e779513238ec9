// Issuing the cards, after which the week stands.
import ./blocks { BlockId, VendorId }
import ./ground { Fixed }
import ./ids
import ./office { Office }
import ./promises
import ./reprints
import ./turns { Decision, Settlement }
import ./week

spec fn only_the_issue_differs(was: Office, now: Office) -> Bool {
  now.ground.regulars == was.ground.regulars
    and now.ground.close == was.ground.close
    and identical(now.ground.away, was.ground.away)
    and identical(was, Office { ..now, ground: was.ground, issued_cards: was.issued_cards })
}

// Fixes every award on the board, and notes what the cards say.
pub fn issue_cards(edit entered: Office) {
  spec was = old entered
  claim ids.stay_sound(was, entered)

  // Nobody's hours change, and every award is now fixed, contested or not as it was.
  claim week.settle(entered).awards == week.settle(was).awards
  claim entered.ground.immovable() == week.settle(was).awards
  claim entered.ground.fixed == was.ground.fixed + week.settle(was).decisions.filter_map(as_fixed)
  claim only_the_issue_differs(was, entered)
    and entered.ground.handed_back == was.ground.handed_back

  // No card is marked.
  claim entered.issued_cards is some(lines) and every vendor: VendorId {
    reprints.is_card_right(vendor, lines, entered, week.settle(was).awards)
  }

  settled = week.settle(entered)
  entered.issued_cards = reprints.card_lines(entered, settled.awards)
  proof fixing_keeps_the_awards(settled.decisions)
  entered.ground.fix(settled.decisions.filter_map(as_fixed))
  proof fixing_stays_sound(was, entered, settled)
  prove entered.ground.immovable() == settled.awards
  prove if week.settle(entered) returns again { again.awards == settled.awards } by {
    if week.settle(entered) returns after { the_refused_stay_refused(was, entered, settled, after) }
  }
}

fn as_fixed(decision: Decision) -> Fixed? {
  claim result?.block == decision.award
  claim if result is some(fixed) { fixed.is_contested == decision.is_contested }

  Fixed { block: try decision.award, is_contested: decision.is_contested }
}

// Unfixes every block. The week is still issued, and the cards are still in pockets.
pub fn settle_afresh(edit entered: Office) {
  spec was = old entered
  claim ids.stay_sound(was, entered) and only_the_issue_differs(was, entered)
  claim entered.ground.fixed.is_empty()
  claim entered.ground.handed_back == was.ground.handed_back
    and entered.issued_cards == was.issued_cards

  entered.ground.unfix_all()
}

pub fn hand_back(edit entered: Office, request: BlockId) {
  spec was = old entered
  claim ids.stay_sound(was, entered) and only_the_issue_differs(was, entered)
  claim entered.issued_cards == was.issued_cards
  claim if was.ground.fixed.find_where(it => it.block.id == request) is some(at) {
    entered.ground.fixed == was.ground.fixed[..at] + was.ground.fixed[at + 1..]
      and entered.ground.handed_back == was.ground.handed_back + [was.ground.fixed[at].block]
  } else {
    identical(entered, was)
  }

  entered.ground.hand_back(request)
}

pub fn cancel_hand_back(edit entered: Office, request: BlockId) {
  spec was = old entered
  claim ids.stay_sound(was, entered) and only_the_issue_differs(was, entered)
  claim entered.issued_cards == was.issued_cards
  claim entered.ground.handed_back == was.ground.handed_back.filter(it => it.id != request)
  claim entered.ground.fixed == was.ground.fixed

  entered.ground.cancel_hand_back(request)
}

// The rest are lemmas, for issuing.

// `now` is `was` with this settlement's awards fixed.
spec fn fixes(was: Office, now: Office, settled: Settlement) -> Bool {
  only_the_issue_differs(was, now)
    and now.ground.handed_back == was.ground.handed_back
    and now.ground.fixed == was.ground.fixed + settled.decisions.filter_map(as_fixed)
}

// These are the claims of `week.settle` that the lemmas need.
spec fn answers(settled: Settlement, entered: Office) -> Bool {
  settled.awards == entered.ground.immovable() + settled.decisions.filter_map(it => it.award)
    and is_permutation(settled.decisions.map(it => it.ask.request), entered.waiting())
    and promises.give_way_to_earlier(entered.ground, settled.decisions)
    and every decision in settled.decisions {
      promises.gives_what_it_can(decision, entered.useful_length)
        and promises.has_true_reasons(entered.ground, settled.awards, decision)
    }
}

proof fn fixing_stays_sound(was: Office, now: Office, settled: Settlement) {
  require answers(settled, was) and fixes(was, now, settled) and now.issued_cards is not none
  claim ids.stay_sound(was, now)

  added = settled.decisions.filter_map(as_fixed)
  prove every it in added {
    was.requests.any(request => promises.is_part_of(it.block, request))
  }

  if ids.are_sound(was) and ids.is_issue_sound(was) {
    prove every id: Int { ids.promises_for(now, id) <= 1 } by {
      fixed_at_most_once(settled.decisions, id)

      // A request that's already fixed or handed back isn't heard, so it isn't fixed again.
      prove ids.promises_for(was, id) == 0 or was.waiting().count(it => Int(it.id) == id) == 0
    }
  }
}

proof fn fixing_keeps_the_awards(decisions: [Decision]) {
  claim decisions.filter_map(as_fixed).map(it => it.block) == decisions.filter_map(it => it.award)

  if not decisions.is_empty() { fixing_keeps_the_awards(decisions[..decisions.size - 1]) }
}

proof fn fixed_at_most_once(decisions: [Decision], id: Int) {
  require every it in decisions {
    if it.award is some(award) { award.id == it.ask.request.id }
  }

  claim decisions.filter_map(as_fixed).count(it => Int(it.block.id) == id)
    <= decisions.map(it => it.ask.request).count(it => Int(it.id) == id)

  if not decisions.is_empty() { fixed_at_most_once(decisions[..decisions.size - 1], id) }
}

// Whatever was in a refused request's way is now fixed, so it's still in the way.
proof fn the_refused_stay_refused(was: Office, now: Office, before: Settlement, after: Settlement) {
  require answers(before, was) and fixes(was, now, before) and answers(after, now)
  require now.ground.immovable() == before.awards
  claim after.awards == before.awards

  prove every at, again in after.decisions { again.award is none } by {
    request = again.ask.request
    prove now.waiting().has(request)
    prove was.waiting().has(request)
    prove before.decisions.map(it => it.ask.request).has(request)
    if before.decisions.first_where(it => it.ask.request == request) is some(first) {
      prove first.award is none
      board = before.awards + after.decisions[..at].filter_map(it => it.award)
      prove again.in_the_way == promises.in_the_way_of(request, now.ground, board)
      prove every block in first.in_the_way { again.in_the_way.has(block) }
    }
  }

  prove after.decisions.filter_map(it => it.award).is_empty()
}
