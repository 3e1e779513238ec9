// What the paper promises its vendors, in the words that the claims use. None of this is ever run.
import ./blocks { Block, VendorId, can_both_sell }
import ./ground { Fixed, Ground, rules_out }
import ./hours { Length, Span }
import ./office { Office }
import ./standing { Standing, picks_before, standing_of }
import ./trimming { is_free, is_no_worse, is_within, is_worth_having }
import ./turns { Ask, Decision }

// The contested blocks that a vendor holds after these decisions, fixed ones included.
pub spec fn contested_wins(fixed: [Fixed], decisions: [Decision], vendor: VendorId) -> Int {
  fixed.count(it => it.is_contested and it.block.vendor == vendor)
    + decisions.count(it => it.is_contested and it.ask.request.vendor == vendor)
}

// Fewer contested blocks go first, then the earlier pick, and then the higher rank.
pub spec fn may_go_before(fixed: [Fixed], so_far: [Decision], first: Ask, second: Ask) -> Bool {
  lead = contested_wins(fixed, so_far, first.request.vendor)
    - contested_wins(fixed, so_far, second.request.vendor)
  lead < 0 or (lead == 0 and (first.pick, first.rank) <= (second.pick, second.rank))
}

// No request is heard while one that should go before it is waiting.
pub spec fn go_in_turn(fixed: [Fixed], decisions: [Decision]) -> Bool {
  every later in 0..decisions.size {
    every now in 0..later {
      may_go_before(fixed, decisions[..now], decisions[now].ask, decisions[later].ask)
    }
  }
}

// When someone wins a second contested block, everyone who's still waiting for an answer has won
// one.
pub spec fn seconds_wait_for_firsts(fixed: [Fixed], decisions: [Decision]) -> Bool {
  every later in 0..decisions.size {
    every now in 0..later {
      (winner, waiting) = (decisions[now].ask.request.vendor, decisions[later].ask.request.vendor)
      if decisions[now].is_contested and contested_wins(fixed, decisions[..now], winner) > 0 {
        contested_wins(fixed, decisions[..now], waiting) > 0
      }
    }
  }
}

// The same goes for a third, and so on: whoever is heard has won no more than anyone who's waiting.
pub spec fn nobody_gets_ahead(fixed: [Fixed], decisions: [Decision]) -> Bool {
  every later in 0..decisions.size {
    every now in 0..later {
      (heard, waiting) = (decisions[now].ask.request.vendor, decisions[later].ask.request.vendor)
      contested_wins(fixed, decisions[..now], heard)
        <= contested_wins(fixed, decisions[..now], waiting)
    }
  }
}

// A vendor goes on to the next round each time that they win a contested block.
pub spec fn have_true_rounds(fixed: [Fixed], decisions: [Decision]) -> Bool {
  every now, decision in decisions {
    decision.round == 1 + contested_wins(fixed, decisions[..now], decision.ask.request.vendor)
  }
}

// The pick is the vendor's place in the order, and the rank is the request's place in their list.
pub spec fn is_numbered_truly(ask: Ask, order: [Standing], requests: [Block]) -> Bool {
  vendor = ask.request.vendor
  has_true_pick = if order.any(it => it.vendor == vendor) {
    1 <= ask.pick <= order.size
      and order[ask.pick - 1].vendor == vendor
      and order[..ask.pick - 1].all(it => it.vendor != vendor)
  } else {
    ask.pick == order.size + 1
  }

  has_true_pick and any at in 0..requests.size {
    requests[at] == ask.request and ask.rank == 1 + requests[..at].count(it => it.vendor == vendor)
  }
}

// Going by the entries alone, `first` is ranked higher by the same vendor, or is from a vendor who
// fared worse. Someone who isn't on the roster comes after everyone who is.
pub spec fn has_priority(entered: Office, first: Block, second: Block) -> Bool {
  opaque
  if first.vendor == second.vendor {
    return any later in 0..entered.requests.size {
      any earlier in 0..=later {
        entered.requests[earlier] == first and entered.requests[later] == second
      }
    }
  }

  roster = entered.vendors.map(vendor => vendor.id)
  (a, b) = (standing_of(first.vendor, entered.history), standing_of(second.vendor, entered.history))
  not roster.has(second.vendor) or (roster.has(first.vendor) and picks_before(a, b, roster))
}

// Among those who have won equally many contested blocks, no request jumps the queue.
pub spec fn worst_off_go_first(entered: Office, decisions: [Decision]) -> Bool {
  every later in 0..decisions.size {
    every now in 0..later {
      (heard, waiting) = (decisions[now].ask.request, decisions[later].ask.request)
      (fixed, so_far) = (entered.ground.fixed, decisions[..now])
      if contested_wins(fixed, so_far, heard.vendor)
          == contested_wins(fixed, so_far, waiting.vendor) {
        has_priority(entered, heard, waiting)
      }
    }
  }
}

// The award can't be worked beside some stretch that another vendor's request could have had: one
// that's worth having, and that the held hours, fixed blocks and hand-backs leave free. Other
// awards make no difference.
pub spec fn shuts_out(ground: Ground, useful: Length, award: Block, request: Block) -> Bool {
  opaque
  request.vendor != award.vendor and any span: Span {
    stretch = Block { ..request, span }
    is_worth_having(span, request.span, useful)
      and ground.immovable().all(it => can_both_sell(ground.close, it, stretch))
      and ground.handed_back.all(it => not rules_out(it, stretch))
      and not can_both_sell(ground.close, stretch, award)
  }
}

// An award is contested just when it shuts out hours that another vendor could have had.
pub spec fn is_marked_truly(
  ground: Ground,
  useful: Length,
  requests: [Block],
  decision: Decision,
) -> Bool {
  award = decision.award else return not decision.is_contested
  decision.is_contested == any request in requests { shuts_out(ground, useful, award, request) }
}

pub spec fn is_part_of(award: Block, request: Block) -> Bool {
  award.id == request.id
    and award.vendor == request.vendor
    and award.pitch == request.pitch
    and is_within(award.span, request.span)
}

// An award is the longest useful stretch of its request that nothing was in the way of, or the
// earliest of several. A request is refused only if there was none.
pub spec fn gives_what_it_can(decision: Decision, useful: Length) -> Bool {
  request = decision.ask.request
  is_as_asked = if decision.award is some(award) {
    is_part_of(award, request)
      and is_worth_having(award.span, request.span, useful)
      and is_free(award.span, decision.in_the_way)
  } else {
    true
  }

  is_as_asked and every part: Span {
    if is_worth_having(part, request.span, useful) and is_free(part, decision.in_the_way) {
      decision.award is some(award) and is_no_worse(award.span, part)
    }
  }
}

// Whatever is said to be in a request's way is on the final board and does clash with it, or is a
// hand-back that rules it out.
pub spec fn has_true_reasons(ground: Ground, awards: [Block], decision: Decision) -> Bool {
  every block in decision.in_the_way {
    (awards.has(block) and not can_both_sell(ground.close, block, decision.ask.request))
      or (ground.handed_back.has(block) and rules_out(block, decision.ask.request))
  }
}

// A request gives way to just the held hours, fixed blocks and earlier awards that it clashes with,
// and to its vendor's hand-backs. If it could give way to a later award, going first would be worth
// nothing.
pub spec fn give_way_to_earlier(ground: Ground, decisions: [Decision]) -> Bool {
  every now, decision in decisions {
    board = ground.immovable() + decisions[..now].filter_map(it => it.award)
    decision.in_the_way == in_the_way_of(decision.ask.request, ground, board)
  }
}

pub spec fn in_the_way_of(request: Block, ground: Ground, board: [Block]) -> [Block] {
  opaque
  board.filter(it => not can_both_sell(ground.close, it, request))
    + ground.handed_back.filter(it => rules_out(it, request))
}
