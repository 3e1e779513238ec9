// What the paper promises its vendors, in the words that the claims use. None of this is ever run.
import ./blocks { Block, ClosePair, VendorId, can_both_sell }
import ./hours { Length, Span }
import ./trimming { is_free, is_worth_having }
import ./turns { Ask, Decision }

pub spec fn contested_wins(decisions: [Decision], vendor: VendorId) -> Int {
  decisions.count(it => it.is_contested and it.ask.request.vendor == vendor)
}

// Fewer contested blocks go first, then the earlier pick, and then the higher rank.
pub spec fn may_go_before(so_far: [Decision], first: Ask, second: Ask) -> Bool {
  lead =
    contested_wins(so_far, first.request.vendor) - contested_wins(so_far, second.request.vendor)
  lead < 0 or (lead == 0 and (first.pick, first.rank) <= (second.pick, second.rank))
}

// No request is heard while one that should go before it is waiting.
pub spec fn go_in_turn(decisions: [Decision]) -> Bool {
  every later in 0..decisions.size {
    every now in 0..later {
      may_go_before(decisions[..now], decisions[now].ask, decisions[later].ask)
    }
  }
}

// When someone wins a second contested block, everyone who's still waiting for an answer has won
// one.
pub spec fn seconds_wait_for_firsts(decisions: [Decision]) -> Bool {
  every later in 0..decisions.size {
    every now in 0..later {
      (winner, waiting) = (decisions[now].ask.request.vendor, decisions[later].ask.request.vendor)
      if decisions[now].is_contested and contested_wins(decisions[..now], winner) > 0 {
        contested_wins(decisions[..now], waiting) > 0
      }
    }
  }
}

// An award is contested just when it can't be worked beside some request of another vendor's.
pub spec fn is_marked_truly(close: [ClosePair], asks: [Ask], decision: Decision) -> Bool {
  award = decision.award else return not decision.is_contested
  decision.is_contested == any ask in asks {
    ask.request.vendor != award.vendor and not can_both_sell(close, ask.request, award)
  }
}

// An award is the longest useful stretch of its request that nothing was in the way of, and a
// request is refused only if there was none.
pub spec fn gives_what_it_can(decision: Decision, useful: Length) -> Bool {
  request = decision.ask.request
  is_as_asked = if decision.award is some(award) {
    award.id == request.id
      and award.vendor == request.vendor
      and award.pitch == request.pitch
      and is_worth_having(award.span, request.span, useful)
  } else {
    true
  }

  is_as_asked and every part: Span {
    if is_worth_having(part, request.span, useful) and is_free(part, decision.in_the_way) {
      decision.award is some(award) and award.span.length() >= part.length()
    }
  }
}

// Whatever is said to be in a request's way is on the final board, and does clash with it.
pub spec fn has_true_reasons(close: [ClosePair], awards: [Block], decision: Decision) -> Bool {
  every block in decision.in_the_way {
    awards.has(block) and not can_both_sell(close, block, decision.ask.request)
  }
}
