// What stands before any request is heard: the regulars' hours, the blocks that issuing the cards
// has fixed, those that were handed back, who's away, and which pitches are too close.
//
// If two of those blocks could be too close together, one of the paper's rules would have to give
// way. So that's refused here, whether the hours or the closeness came second.
import json { Json }
import ./blocks { Block, BlockId, ClosePair, PitchId, VendorId, can_both_sell, clash }

pub data Regular is Json { block: Block, is_released: Bool = false }

// The round in which a request was heard, and the words that its answer was given in.
pub data Explanation is Json { round: Int, reasons: List<Text> }

// An award as it was when the cards were issued. Its block has its request's id. Only one from an
// older save has no explanation.
pub data Fixed is Json { block: Block, is_contested: Bool, explanation: Explanation? = none }

pub type Ground {
  pub readonly regulars: List<Regular>,
  pub readonly close: List<ClosePair>,
  pub readonly fixed: List<Fixed> = [],
  pub readonly handed_back: List<Block> = [],
  // Who's away this week, each with the requests whose fixed blocks they handed back by going.
  pub readonly away: Map<VendorId, List<BlockId>> = Map(),
}
  // Released hours are covered too, since their regular has them back next week.
  // allow(slow-guard): An office has a few hundred regular blocks at most.
  claim every later in 0..@regulars.size {
    every earlier in 0..later {
      can_both_sell(@close, @regulars[earlier].block, @regulars[later].block)
    }
  }
  // allow(slow-guard): A week has a few hundred fixed blocks at most.
  claim every later in 0..@fixed.size {
    every earlier in 0..later {
      can_both_sell(@close, @fixed[earlier].block, @fixed[later].block)
    }
  }
  // allow(slow-guard): As above.
  claim every it in @fixed {
    every regular in @regulars {
      regular.is_released
        or @away.has(regular.block.vendor)
        or can_both_sell(@close, regular.block, it.block)
    }
  }
  // allow(slow-guard): As above.
  claim every it in @fixed { @handed_back.all(back => not rules_out(back, it.block)) }
  // allow(slow-guard): As above.
  claim every it in @fixed { not @away.has(it.block.vendor) }

pub Ground is Json

// A vendor who has handed back some hours can't be given them, on any pitch.
pub spec fn rules_out(hand_back: Block, block: Block) -> Bool {
  hand_back.vendor == block.vendor and not can_both_sell([], hand_back, block)
}

// A change was refused because these blocks couldn't both be kept.
pub data Clash { standing: Block, other: Block }

pub fn Ground.new() -> Ground { Ground { regulars: [], close: [] } }

pub fn Ground.is_away(self, vendor: VendorId) -> Bool { @away.has(vendor) }

// The hours of a regular who's away count as released.
pub fn Ground.is_held(self, regular: Regular) -> Bool {
  not regular.is_released and not @is_away(regular.block.vendor)
}

pub spec fn Ground.clears_fixed(self, block: Block) -> Bool {
  @fixed.all(it => can_both_sell(@close, it.block, block))
}

pub fn Ground.add(edit self, block: Block, is_released: Bool = false) {
  spec was = old self
  claim succeeds
    == (was.regulars.all(it => can_both_sell(@close, it.block, block))
      and (is_released or was.away.has(block.vendor) or was.clears_fixed(block)))
  claim @regulars
    == if succeeds { was.regulars + [Regular { block, is_released }] } else { was.regulars }
  claim @close == was.close and @fixed == was.fixed

  if @regulars.first_where(it => clash(@close, it.block, block)) is some(regular) {
    fail Clash { standing: regular.block, other: block }
  }

  if @is_held(Regular { block, is_released }) { @check_against_fixed(block) }
  @regulars.push(Regular { block, is_released })
}

fn Ground.check_against_fixed(self, block: Block) {
  if @fixed.first_where(it => clash(@close, it.block, block)) is some(fixed) {
    fail Clash { standing: fixed.block, other: block }
  }
}

// These are the regular hours that an edit to one block has to leave alone, releases and all.
pub spec fn Ground.apart_from(self, id: BlockId) -> [Regular] {
  @regulars.filter(regular => regular.block.id != id)
}

pub fn Ground.remove(edit self, id: BlockId) {
  claim @regulars == (old self).apart_from(id) and @close == old @close

  @regulars.retain(regular => regular.block.id != id)
}

pub fn Ground.remove_regulars(edit self, should_go: fn(Block) -> Bool) {
  @regulars.retain(regular => not should_go(regular.block))
}

pub fn Ground.set_released(edit self, id: BlockId, is_released: Bool) {
  claim @regulars.map(it => it.block) == (old @regulars).map(it => it.block)
  claim @apart_from(id) == (old self).apart_from(id) and @close == old @close
  claim if fails { identical(self, old self) }
  claim if @regulars.first_where(it => it.block.id == id) is some(it) {
    succeeds == (is_released or @clears_fixed(it.block))
      and (fails or it.is_released == is_released)
  }

  position = @regulars.find_where(regular => regular.block.id == id) else return
  if not is_released { @check_against_fixed(@regulars[position].block) }
  @regulars[position].is_released = is_released
}

// A fixed block stands until it's handed back, so going away hands back all of the vendor's.
pub fn Ground.go_away(edit self, vendor: VendorId) {
  if @is_away(vendor) { return }

  theirs = @fixed.filter(it => it.block.vendor == vendor).map(it => it.block)
  @fixed.retain(it => it.block.vendor != vendor)
  @handed_back.extend(theirs)
  @away[vendor] = theirs.map(it => it.id)
}

pub fn Ground.was_handed_back_by_going(self, hand_back: Block) -> Bool {
  @away.get(hand_back.vendor) is some(requests) and requests.has(hand_back.id)
}

// This takes back the vendor's regular hours, so it's refused if a fixed block now has them.
pub fn Ground.come_back(edit self, vendor: VendorId) {
  requests = copy (@away.get(vendor) else return)
  for done, regular in @regulars {
    invariant every it in @regulars[..done] {
      it.block.vendor != vendor or it.is_released or @clears_fixed(it.block)
    }

    if regular.block.vendor == vendor and not regular.is_released {
      @check_against_fixed(regular.block)
    }
  }

  @handed_back.retain(block => block.vendor != vendor or not requests.has(block.id))
  @away.swap_remove(vendor)
}

// This is for a vendor who's being removed, and so has no hours to take back.
pub fn Ground.drop_tick(edit self, vendor: VendorId) {
  proved require @regulars.all(it => it.block.vendor != vendor)

  @away.swap_remove(vendor)
}

// Releases and being away last for one week. The issue has to end first, since its fixed blocks may
// have the hours that regulars now get back.
pub fn Ground.end_week(edit self) {
  proved require @fixed.is_empty() and @handed_back.is_empty()
  claim @regulars == (old @regulars).map(regular => Regular { block: regular.block })
  claim @fixed.is_empty() and @handed_back.is_empty() and @away.is_empty()

  @away.clear()
  for edit regular in @regulars { regular.is_released = false }
}

// No two regulars are on this pitch and one of these neighbours at once. Nor are a fixed block and
// another block that will be worked.
pub spec fn Ground.has_room_for(self, pitch: PitchId, neighbours: [PitchId]) -> Bool {
  marks = neighbours.map(it => (pitch, it))
  blocks.can_all_sell(marks, @regulars.map(it => it.block))
    and blocks.can_all_sell(marks, @immovable())
}

// Makes `neighbours` the only pitches that are too close to this one.
pub fn Ground.set_neighbours(edit self, pitch: PitchId, neighbours: [PitchId]) {
  claim @regulars == old @regulars
  claim if fails { @close == old @close } else { neighbours.all(it => @close.has((pitch, it))) }
  claim if succeeds {
    blocks.has_new_neighbours(old @close, @close, pitch, neighbours)
  }

  claim succeeds == (old self).has_room_for(pitch, neighbours)

  others = @close.filter(((a, b)) => a != pitch and b != pitch)
  close = others + neighbours.map(neighbour => (pitch, neighbour))
  check_apart(close, @regulars.map(it => it.block))
  check_apart(close, @taken())
  @close = close
}

fn check_apart(close: [ClosePair], together: [Block]) {
  claim succeeds == blocks.can_all_sell(close, together)

  for later, other in together {
    if together[..later].first_where(it => clash(close, it, other)) is some(standing) {
      fail Clash { standing, other }
    }
  }
}

// Returns the regular hours that haven't been released, of the vendors who aren't away.
pub fn Ground.held(self) -> List<Block> {
  claim blocks.can_all_sell(@close, result)
  claim every block: Block {
    result.has(block)
      == (@regulars.has(Regular { block, is_released: false }) and not @away.has(block.vendor))
  }

  @regulars.filter(regular => @is_held(regular)).map(regular => regular.block)
}

// The blocks that no request can move: the held hours, and then the fixed blocks.
pub spec fn Ground.immovable(self) -> [Block] {
  held = @regulars.filter(it => not it.is_released and not @away.has(it.block.vendor))
  held.map(it => it.block) + @fixed.map(it => it.block)
}

pub fn Ground.taken(self) -> List<Block> {
  claim result == @immovable()
  claim every block: Block {
    result.has(block)
      == ((@regulars.has(Regular { block, is_released: false }) and not @away.has(block.vendor))
        or @fixed.any(it => it.block == block))
  }

  claim blocks.can_all_sell(@close, result)

  @held() + @fixed.map(it => it.block)
}

pub fn Ground.fixed_for(self, request: BlockId) -> Fixed? {
  @fixed.first_where(it => it.block.id == request)
}

pub fn Ground.hand_back_for(self, request: BlockId) -> Block? {
  @handed_back.first_where(it => it.id == request)
}

pub fn Ground.is_fixed_or_handed_back(self, request: BlockId) -> Bool {
  claim result
    == (@fixed.any(it => it.block.id == request) or @handed_back.any(it => it.id == request))

  @fixed_for(request) is not none or @hand_back_for(request) is not none
}

// Only the waiting requests are heard when the week is settled.
pub fn Ground.is_waiting(self, request: Block) -> Bool {
  claim result == not (@is_fixed_or_handed_back(request.id) or @away.has(request.vendor))

  not @is_away(request.vendor) and not @is_fixed_or_handed_back(request.id)
}

pub fn Ground.fix(edit self, awards: [Fixed]) {
  proved require blocks.can_all_sell(@close, @immovable() + awards.map(it => it.block))
  proved require every it in awards { @handed_back.all(back => not rules_out(back, it.block)) }
  proved require every it in awards { not @away.has(it.block.vendor) }
  claim @fixed == old @fixed + awards and @regulars == old @regulars and @close == old @close
  claim @handed_back == old @handed_back
  claim @immovable() == (old self).immovable() + awards.map(it => it.block)

  @fixed.extend(awards)
}

pub fn Ground.unfix_all(edit self) { @fixed.clear() }

pub fn Ground.hand_back(edit self, request: BlockId) {
  position = @fixed.find_where(it => it.block.id == request) else return
  @handed_back.push(@fixed.remove(position).block)
}

pub fn Ground.cancel_hand_back(edit self, request: BlockId) {
  @handed_back.retain(block => block.id != request)
}

pub fn Ground.remove_issued_blocks(edit self, should_go: fn(Block) -> Bool) {
  @fixed.retain(it => not should_go(it.block))
  @handed_back.retain(block => not should_go(block))
}

pub fn Ground.clear_issued_blocks(edit self) {
  @fixed.clear()
  @handed_back.clear()
}
