// Adds, moves, releases and removes blocks, and draws busy hours. A change that can't be made, here
// or in the modules beside this one, fails with an Objection.
import ./blocks { Block, BlockId, PitchId, VendorId, can_both_sell }
import ./ground { Clash, Regular }
import ./hours { Day, Span }
import ./ids
import ./issuing { drops_reasons }
import ./office { Office, Pitch }

pub data Objection { message: Text }

pub table Kind | label: Str {
  request      | "Request"
  regular      | "Regular hours"
}

pub fn new_id(edit entered: Office) -> Int {
  entered.next_id += 1
  entered.next_id - 1
}

// The vendors, the pitches, their too-close marks, who's away and the past weeks are as they were.
spec fn only_blocks_differ(was: Office, now: Office) -> Bool {
  now.ground.close == was.ground.close
    and identical(now.ground.away, was.ground.away)
    and identical(was, Office {
      ..now,
      ground: was.ground,
      requests: was.requests,
      kept_reasons: was.kept_reasons,
    })
}

spec fn keeps_the_issue(was: Office, now: Office) -> Bool {
  now.ground.fixed == was.ground.fixed and now.ground.handed_back == was.ground.handed_back
}

spec fn has_block(entered: Office, kind: Kind, id: BlockId) -> Bool {
  match kind {
    :regular => entered.ground.regulars.any(it => it.block.id == id)
    :request => entered.requests.any(it => it.id == id)
  }
}

spec fn may_put(entered: Office, kind: Kind, block: Block) -> Bool {
  has_room = match kind {
    :regular => every it in entered.ground.regulars {
      it.block.id == block.id or can_both_sell(entered.ground.close, it.block, block)
    }
    :request => every it in entered.requests {
      is_twin = it.id != block.id and it.vendor == block.vendor and it.pitch == block.pitch
      not is_twin or can_both_sell([], it, block)
    }
  }

  suits_the_issue = match kind {
    :regular => entered.ground.clears_fixed(block)
      or entered.ground.away.has(block.vendor)
      or entered.ground.regulars.any(it => it.block.id == block.id and it.is_released)
    :request => not entered.ground.is_fixed_or_handed_back(block.id)
      or entered.requests.first_where(it => it.id == block.id) == block
  }

  has_room
    and suits_the_issue
    and entered.vendors.any(it => it.id == block.vendor)
    and entered.pitches.any(it => it.id == block.pitch)
}

// A new request goes to the end of its vendor's list.
pub fn add_block(edit entered: Office, kind: Kind, vendor: VendorId, pitch: PitchId, span: Span) {
  spec was = old entered
  spec block = Block { id: BlockId(was.next_id), vendor, pitch, span }
  claim ids.stay_sound(was, entered)
  claim succeeds == may_put(was, kind, block)
  claim keeps_the_issue(was, entered)
  claim only_blocks_differ(was, Office { ..entered, next_id: was.next_id })
  claim if ids.are_sound(was) { drops_reasons(was, entered, _ => false) }

  // A new block takes the place of no other, and isn't released.
  claim if ids.are_sound(was) {
    (regulars, requests) = (was.ground.regulars, was.requests)
    added = Regular { block, is_released: false }
    (entered.ground.regulars, entered.requests)
      == if fails {
        (regulars, requests)
      } else if kind == :regular {
        (regulars + [added], requests)
      } else {
        (regulars, requests + [block])
      }
  }

  proof ids.next_is_unused(entered)
  put_block(edit entered, kind, Block { id: BlockId(new_id(edit entered)), vendor, pitch, span })
}

// Replaces the block that has this id, keeping its rank or its release, or else adds it.
pub fn put_block(edit entered: Office, kind: Kind, block: Block) {
  claim if fails { identical(entered, old entered) }
  claim if kind == :request { identical(entered.ground, old entered.ground) }
  claim if kind == :regular { entered.requests == old entered.requests }
  claim only_blocks_differ(old entered, entered) and keeps_the_issue(old entered, entered)
  claim succeeds == may_put(old entered, kind, block)
  claim if has_block(old entered, kind, block.id) { ids.stay_sound(old entered, entered) }

  // A request that's moved or resized loses the reasons that it was refused for.
  spec replaced = (old entered).requests.first_where(it => it.id == block.id)
  spec is_moved = succeeds and kind == :request and replaced != block
  claim drops_reasons(old entered, entered, it => is_moved and it == replaced)

  // Nobody else's regular hours or releases change.
  claim entered.ground.apart_from(block.id) == (old entered).ground.apart_from(block.id)

  claim if succeeds and kind == :regular {
    was = (old entered).ground
    is_released = was.regulars.any(it => it.block.id == block.id and it.is_released)
    entered.ground.regulars == was.apart_from(block.id) + [Regular { block, is_released }]
  }

  claim if succeeds and kind == :request {
    was = old entered.requests
    entered.requests
      == if was.find_where(it => it.id == block.id) is some(at) {
        was.with_item_at(at, block)
      } else {
        was + [block]
      }
  }

  if entered.vendor(block.vendor) is none or entered.pitch(block.pitch) is none {
    fail Objection { message: "That vendor or pitch has been removed." }
  }

  match kind {
    :request => put_request(edit entered, block)
    :regular => put_regular(edit entered, block)
  }
}

fn put_request(edit entered: Office, block: Block) {
  fixed = entered.ground.fixed_for(block.id)?.block
  if (fixed else entered.ground.hand_back_for(block.id)) is some(promised)
      and entered.requests.first_where(it => it.id == block.id) != block {
    state = if fixed is none { "has handed back" } else { "has a fixed block at" }
    fail Objection {
      message: "{entered.vendor_name(block.vendor)} {state} {entered.place_and_time(promised)}, so this request can't be changed.",
    }
  }

  others_here = entered.requests.filter(
    it => it.id != block.id and it.vendor == block.vendor and it.pitch == block.pitch
  )
  if others_here.first_where(it => it.span.overlaps(block.span)) is some(twin) {
    fail Objection {
      message: "{entered.vendor_name(twin.vendor)} has already asked for {entered.place_and_time(twin)}.",
    }
  }

  if entered.requests.find_where(it => it.id == block.id) is some(position) {
    replaced = copy entered.requests[position]
    if replaced != block { issuing.forget_reasons(edit entered, replaced) }
    entered.requests[position] = block
    proof ids.replacing_a_request(old entered, entered, position, block)
  } else {
    entered.requests.push(block)
  }
}

fn put_regular(edit entered: Office, block: Block) {
  var changed = entered.ground
  was_released = changed.regulars.any(it => it.block.id == block.id and it.is_released)
  changed.remove(block.id)
  changed.add(block, is_released: was_released) catch clash { fail objection_to(clash, entered) }
  entered.ground = changed
  proof ids.replacing_a_regular(old entered, entered, Regular { block, is_released: was_released })
}

pub fn objection_to(clash: Clash, entered: Office) -> Objection {
  (holder, block) = (clash.standing, clash.other)
  is_regular = entered.ground.fixed_for(holder.id) is none
  role = if is_regular { "is the regular" } else { "has a fixed block" }
  is_nearby = holder.vendor != block.vendor and holder.pitch != block.pitch
  note = if is_nearby { ", which is too close" } else { "" }
  Objection {
    message: "{entered.vendor_name(holder.vendor)} {role} at {entered.place_and_time(holder)}{note}.",
  }
}

pub fn set_released(edit entered: Office, id: BlockId, is_released: Bool) {
  claim ids.stay_sound(old entered, entered) and only_blocks_differ(old entered, entered)
  claim identical(entered.kept_reasons, old entered.kept_reasons)

  entered.ground.set_released(id, is_released) catch clash { fail objection_to(clash, entered) }
}

pub fn remove_block(edit entered: Office, id: BlockId) {
  claim entered.ground.regulars == (old entered).ground.apart_from(id)
  claim entered.ground.fixed == (old entered.ground.fixed).filter(it => it.block.id != id)
  claim entered.ground.handed_back == (old entered.ground.handed_back).filter(it => it.id != id)
  claim entered.requests == (old entered.requests).filter(it => it.id != id)
  claim ids.stay_sound(old entered, entered)
  claim only_blocks_differ(old entered, entered)
  claim drops_reasons(old entered, entered, it => it.id == id)

  remove_blocks(edit entered, block => block.id == id)
}

// Every edit that removes a block, a vendor or a pitch goes through here.
pub fn remove_blocks(edit entered: Office, should_go: fn(Block) -> Bool) {
  entered.requests.retain(request => not should_go(request))
  entered.ground.remove_regulars(should_go)
  issuing.forget_requests(edit entered, should_go)
}

pub fn set_busy(edit entered: Office, id: PitchId, span: Span, is_busy: Bool) {
  claim identical(old entered, Office { ..entered, pitches: old entered.pitches })
  claim entered.pitches.map(it => it.id) == (old entered.pitches).map(it => it.id)
  claim ids.stay_sound(old entered, entered)
  claim every at, was in old entered.pitches {
    identical(was, Pitch { ..entered.pitches[at], busy: was.busy })
  }

  claim every at, was in old entered.pitches {
    is_chosen = (old entered.pitches).find_where(it => it.id == id) == at
    every day: Day {
      every hour: Int {
        is_drawn = is_chosen and day == span.day and span.from <= hour < span.to
        entered.pitches[at].busy.has((day, hour))
          == if is_drawn { is_busy } else { was.busy.has((day, hour)) }
      }
    }
  }

  position = entered.pitches.find_where(it => it.id == id) else return
  edit busy = entered.pitches[position].busy
  for hour in span.from..span.to {
    if is_busy { busy.add((span.day, hour)) } else { busy.swap_remove((span.day, hour)) }
  }
}
