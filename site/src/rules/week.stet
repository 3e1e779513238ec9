// Works out the office's week. The claims here are the paper's three rules, stated from the
// office's own entries to the board that's shown.
import ./blocks { Block, VendorId, can_all_sell }
import ./ground { rules_out }
import ./hours { Day, closing, opening }
import ./ids
import ./office { Office }
import ./promises
import ./standing { Share, Standing }
import ./tally
import ./turns { Ask, Decision, Settlement }

// Everyone on the roster has a place, with their true totals, and the worst off come first.
pub spec fn is_pick_order(order: [Standing], entered: Office) -> Bool {
  roster = entered.vendors.map(vendor => vendor.id)
  is_permutation(order, roster.map(vendor => standing.standing_of(vendor, entered.history)))
    and every later in 0..order.size {
      every earlier in 0..later { standing.picks_before(order[earlier], order[later], roster) }
    }
}

pub fn pick_order(entered: Office) -> List<Standing> {
  claim is_pick_order(result, entered)

  standing.pick_order(entered.vendors.map(vendor => vendor.id), entered.history)
}

pub fn settle(entered: Office) -> Settlement {
  claim terminates

  // A regular keeps every hour that they haven't released, unless they're away.
  claim every regular in entered.ground.regulars {
    regular.is_released
      or entered.ground.away.has(regular.block.vendor)
      or result.awards.has(regular.block)
  }

  // A vendor who's away has no hours, and none of their requests is heard.
  claim every block in result.awards { not entered.ground.away.has(block.vendor) }
  claim every it in result.decisions { not entered.ground.away.has(it.ask.request.vendor) }

  // A fixed block is on the board just as it was issued.
  claim every it in entered.ground.fixed { result.awards.has(it.block) }

  // Nobody shares a pitch, stands too close to another, or is in two places. So with the claim
  // above, nobody else has a regular's hours.
  claim can_all_sell(entered.ground.close, result.awards)

  // The board has the held hours, the fixed blocks and what the decisions gave, and nothing else.
  claim result.awards == entered.ground.immovable() + result.decisions.filter_map(it => it.award)
  claim every block in result.awards {
    entered.ground.regulars.any(it => it.block == block and not it.is_released)
      or entered.ground.fixed.any(it => it.block == block)
      or any request in entered.waiting() { promises.is_part_of(block, request) }
  }

  // Nor does it have anything that wasn't asked for, in any office that can be read back.
  claim if ids.is_issue_sound(entered) {
    every block in result.awards {
      entered.ground.regulars.any(it => it.block == block and not it.is_released)
        or any request in entered.requests { promises.is_part_of(block, request) }
    }
  }

  // No request is given hours that its vendor has handed back.
  claim every decision in result.decisions {
    every hand_back in entered.ground.handed_back {
      if decision.award is some(award) { not rules_out(hand_back, award) }
    }
  }

  // Everyone who's asking has a turn before anyone's second contested block, or third, and so on.
  claim promises.seconds_wait_for_firsts(entered.ground.fixed, result.decisions)
  claim promises.nobody_gets_ahead(entered.ground.fixed, result.decisions)
  claim promises.have_true_rounds(entered.ground.fixed, result.decisions)
  claim every decision in result.decisions {
    promises.is_marked_truly(entered.ground, entered.useful_length, entered.waiting(), decision)
  }

  // In each round those who fared worst go first, and a vendor's requests go by their own ranking.
  claim promises.worst_off_go_first(entered, result.decisions)
  claim every decision in result.decisions {
    promises.is_numbered_truly(decision.ask, pick_order(entered), entered.requests)
  }

  // Every waiting request is answered exactly once.
  claim is_permutation(result.decisions.map(it => it.ask.request), entered.waiting())

  // Nobody is turned away from hours that they could have used.
  claim promises.give_way_to_earlier(entered.ground, result.decisions)
  claim every decision in result.decisions {
    promises.gives_what_it_can(decision, entered.useful_length)
      and promises.has_true_reasons(entered.ground, result.awards, decision)
  }

  // The explanations rely on these: a request that isn't given whole has something in its way, and
  // the rounds never go back.
  claim every decision in result.decisions {
    decision.in_the_way.is_empty() == (decision.award == decision.ask.request)
  }

  claim every at in 1..result.decisions.size {
    result.decisions[at - 1].round <= result.decisions[at].round
  }

  asked = waiting_asks(entered)
  settled = turns.settle(entered.ground, asked, entered.useful_length)
  prove every it in settled.decisions {
    it.in_the_way.is_empty() == (it.award == it.ask.request)
  } by {
    whole_unless_blocked(entered, settled.awards, it)
  }

  spec heard = settled.decisions.map(it => it.ask)
  proof permutation_map(heard, asked, ask => ask.request)
  prove heard.map(ask => ask.request) == settled.decisions.map(it => it.ask.request)

  // So what `waiting_asks` claims of the picks and ranks holds for the decisions too.
  prove every it in settled.decisions { asked.has(it.ask) }
  settled
}

proof fn whole_unless_blocked(entered: Office, awards: [Block], decision: Decision) {
  require promises.gives_what_it_can(decision, entered.useful_length)
  require promises.has_true_reasons(entered.ground, awards, decision)
  claim decision.in_the_way.is_empty() == (decision.award == decision.ask.request)
}

// A request that isn't waiting keeps its place in the ranking.
fn waiting_asks(entered: Office) -> List<Ask> {
  claim result.map(ask => ask.request) == entered.waiting()
  claim every ask in result { asks(entered).has(ask) }

  asks(entered).filter(ask => entered.ground.is_waiting(ask.request))
}

fn asks(entered: Office) -> List<Ask> {
  claim result.map(ask => ask.request) == entered.requests
  claim every ask in result {
    promises.is_numbered_truly(ask, pick_order(entered), entered.requests)
  }

  claim every a in result {
    every b in result {
      if (a.pick, a.rank) <= (b.pick, b.rank) {
        promises.has_priority(entered, a.request, b.request)
      }
    }
  }

  order = pick_order(entered)
  var found = List<Ask>()
  for at, request in entered.requests {
    pick = order.find_where(it => it.vendor == request.vendor) else order.size
    rank = entered.requests[..at].count(it => it.vendor == request.vendor)
    found.push(Ask { request, pick: pick + 1, rank: rank + 1 })
  }

  prove every a in found {
    every b in found {
      if (a.pick, a.rank) <= (b.pick, b.rank) {
        promises.has_priority(entered, a.request, b.request)
      }
    }
  } by {
    numbers_give_priority(entered, order, a, b)
  }

  found
}

proof fn numbers_give_priority(entered: Office, order: [Standing], a: Ask, b: Ask) {
  require is_pick_order(order, entered)
  require promises.is_numbered_truly(a, order, entered.requests)
  require promises.is_numbered_truly(b, order, entered.requests)
  require (a.pick, a.rank) <= (b.pick, b.rank)
  claim promises.has_priority(entered, a.request, b.request)

  (vendor, requests) = (a.request.vendor, entered.requests)
  if vendor == b.request.vendor {
    // One vendor has one pick, so the rank decides, and ranks rise along the list.
    prove a.pick == b.pick
    prove every later in 0..requests.size {
      every earlier in 0..later {
        if requests[earlier].vendor == vendor {
          requests[..earlier].count(it => it.vendor == vendor)
            < requests[..later].count(it => it.vendor == vendor)
        }
      }
    }
  }
}

// This goes hour by hour, so that a fallback for the same hours isn't counted as a second miss.
pub fn share_of(vendor: VendorId, entered: Office, awards: [Block]) -> Share {
  claim result.vendor == vendor
  claim if can_all_sell(entered.ground.close, awards) {
    tally.is_true_share(result, entered, awards)
  }

  given = awards.filter(it => it.vendor == vendor)
  asked = entered.requests.filter(it => it.vendor == vendor and not entered.ground.is_away(vendor))
  excused = entered.ground.handed_back.filter(it => it.vendor == vendor)
  var share = Share { vendor, hours: 0, busy: 0, missed: 0 }
  spec is_workable = can_all_sell(entered.ground.close, awards)
  for done, day in Day.all {
    invariant if is_workable { tally.counts_days(share, entered, awards, Day.all[..done]) }

    spec before = share
    for hour in opening..closing {
      invariant share.hours
        == before.hours
          + range_list(opening, hour).count(it => tally.is_covered(awards, vendor, day, it))
      invariant share.missed
        == before.missed
          + range_list(opening, hour).count(it => tally.is_missed(entered, awards, vendor, day, it))
      invariant if is_workable {
        share.busy
          == before.busy
            + range_list(opening, hour).count(it => tally.is_busy(entered, awards, vendor, day, it))
      }

      if given.first_where(it => it.span.has(day, hour)) is some(block) {
        share.hours += 1
        if entered.is_busy(block.pitch, day, hour) { share.busy += 1 }
      } else if asked.any(it => it.span.has(day, hour))
          and not excused.any(it => it.span.has(day, hour)) {
        share.missed += 1
      }
    }
  }

  share
}
