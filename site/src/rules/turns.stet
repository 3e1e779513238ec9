// Settles a week's requests in turns.
//
// In each round the vendors go in pick order. On their turn, a vendor's requests are heard by rank
// until they win a contested block or have nothing left to ask for. That comes to a simpler rule,
// which is the one below: always hear next from whoever holds the fewest contested blocks. Fixed
// blocks count, so the turns carry on after the cards are issued.
import ./blocks { Block, ClosePair, VendorId, can_all_sell, clash }
import ./ground { Ground }
import ./hours { Length }
import ./promises
import ./trimming

// `pick` is the vendor's place in the pick order, and `rank` is the request's place in their list.
pub data Ask { request: Block, pick: Int, rank: Int }

pub data Decision {
  ask: Ask,
  round: Int,
  // What was given, which is none for a refusal.
  award: Block?,
  // Whether the award shuts out an hour that another vendor's request could have had.
  is_contested: Bool,
  // The regular hours, fixed blocks and earlier awards that clashed with the request, and then its
  // own vendor's hand-backs that did.
  in_the_way: List<Block>,
}

// `awards` has the regulars' held hours, then the fixed blocks, and then what each decision gave.
pub data Settlement { decisions: List<Decision>, awards: List<Block> }

pub fn Settlement.decisions_for(self, vendor: VendorId) -> List<Decision> {
  @decisions.filter(it => it.ask.request.vendor == vendor).sorted_by(it => it.ask.rank)
}

data Waiting { ask: Ask, round: Int }

pub fn settle(ground: Ground, asks: [Ask], useful: Length) -> Settlement {
  claim result.awards == ground.immovable() + result.decisions.filter_map(it => it.award)
  claim can_all_sell(ground.close, result.awards)
  claim is_permutation(result.decisions.map(it => it.ask), asks)
  claim promises.go_in_turn(ground.fixed, result.decisions)
  claim promises.have_true_rounds(ground.fixed, result.decisions)
  claim promises.give_way_to_earlier(ground, result.decisions)
  claim every decision in result.decisions {
    promises.is_marked_truly(ground, useful, asks.map(it => it.request), decision)
  }

  claim every decision in result.decisions { promises.gives_what_it_can(decision, useful) }
  claim every decision in result.decisions {
    promises.has_true_reasons(ground, result.awards, decision)
  }

  var waiting = asks.map(ask => Waiting { ask, round: 1 + fixed_wins(ground, ask.request.vendor) })
  var decisions = List<Decision>(), awards = ground.taken()
  while not waiting.is_empty() {
    invariant is_permutation(decisions.map(it => it.ask) + waiting.map(it => it.ask), asks)
    invariant awards == ground.immovable() + decisions.filter_map(it => it.award)
    invariant promises.give_way_to_earlier(ground, decisions)
    invariant promises.go_in_turn(ground.fixed, decisions)
    invariant every it in waiting {
      it.round == 1 + promises.contested_wins(ground.fixed, decisions, it.ask.request.vendor)
    }

    invariant every it in waiting {
      every now in 0..decisions.size {
        promises.may_go_before(ground.fixed, decisions[..now], decisions[now].ask, it.ask)
      }
    }

    next = waiting.remove(next_up(waiting))
    decision = decide(next, ground, awards, asks, useful)
    if decision.award is some(award) { awards.push(award) }
    if decision.is_contested { end_turn(edit waiting, next.ask.request.vendor) }

    // Only this vendor's wins can have gone up, so everyone's round is still right.
    spec earlier = decisions
    spec is_contested = decision.is_contested
    decisions.push(decision)
    prove every vendor: VendorId {
      has_won = is_contested and vendor == next.ask.request.vendor
      promises.contested_wins(ground.fixed, decisions, vendor)
        == promises.contested_wins(ground.fixed, earlier, vendor) + if has_won { 1 } else { 0 }
    }
  }

  Settlement { decisions, awards }
}

fn fixed_wins(ground: Ground, vendor: VendorId) -> Int {
  ground.fixed.count(it => it.is_contested and it.block.vendor == vendor)
}

fn Waiting.place(self) -> (Int, Int, Int) { (@round, @ask.pick, @ask.rank) }

fn next_up(waiting: [Waiting]) -> Size {
  require not waiting.is_empty()
  claim result < waiting.size
  claim every other in waiting { waiting[result].place() <= other.place() }

  var first: Size = 0
  for at in 1..waiting.size {
    if waiting[at].place() < waiting[first].place() { first = at }
  }

  first
}

// The rest of this vendor's requests wait for the next round.
fn end_turn(edit waiting: List<Waiting>, vendor: VendorId) {
  claim waiting.map(it => it.ask) == (old waiting).map(it => it.ask)
  claim every at, was in old waiting {
    waiting[at].round == was.round + if was.ask.request.vendor == vendor { 1 } else { 0 }
  }

  for edit it in waiting {
    if it.ask.request.vendor == vendor { it.round += 1 }
  }
}

fn decide(next: Waiting, ground: Ground, awards: [Block], asks: [Ask], useful: Length) -> Decision {
  request = next.ask.request
  in_the_way = obstacles(ground, awards, request)
  award =
    trimming.longest_free(request.span, in_the_way, useful).map(span => Block { ..request, span })
  is_contested =
    award is some(block) and asks.any(ask => is_rival(ground, useful, ask.request, block))
  Decision { ask: next.ask, round: next.round, award, is_contested, in_the_way }
}

fn obstacles(ground: Ground, board: [Block], request: Block) -> List<Block> {
  claim result == promises.in_the_way_of(request, ground, board)

  board.filter(it => clash(ground.close, it, request)) + ground.handed_back.filter(
    it => it.vendor == request.vendor and it.span.overlaps(request.span)
  )
}

// A request is a rival only for the hours that the ground leaves it a chance of.
pub fn is_rival(ground: Ground, useful: Length, request: Block, award: Block) -> Bool {
  claim result == promises.shuts_out(ground, useful, award, request)

  if not also_wants(ground.close, request, award) { return false }
  in_the_way = obstacles(ground, ground.taken(), request)
  trimming.could_give_some_of(award.span, request.span, in_the_way, useful)
}

// Whether this is another vendor's request for some of the award's hours, however hopeless.
pub fn also_wants(close: [ClosePair], request: Block, award: Block) -> Bool {
  request.vendor != award.vendor and clash(close, request, award)
}
