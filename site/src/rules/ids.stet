// What the edits take for granted about ids. An id that was used twice would let an edit to one
// block change another, and a saved office with one wouldn't be read back. None of this is run.
import ./blocks { Block, BlockId, PitchId, VendorId }
import ./ground { Regular }
import ./office { Office }
import ./promises { is_part_of }

pub spec fn uses(entered: Office, id: Int) -> Int {
  entered.vendors.count(it => Int(it.id) == id)
    + entered.pitches.count(it => Int(it.id) == id)
    + entered.ground.regulars.count(it => Int(it.block.id) == id)
    + entered.requests.count(it => Int(it.id) == id)
}

spec fn is_placed(entered: Office, block: Block) -> Bool {
  entered.vendors.any(it => it.id == block.vendor)
    and entered.pitches.any(it => it.id == block.pitch)
}

// No id is used twice or could be given out again, and each block's vendor and pitch exist.
pub spec fn are_sound(entered: Office) -> Bool {
  opaque
  are_distinct = every id: Int {
    uses(entered, id) <= if id < entered.next_id { 1 } else { 0 }
  }

  are_distinct
    and entered.ground.regulars.all(it => is_placed(entered, it.block))
    and entered.requests.all(it => is_placed(entered, it))
}

pub spec fn promises_for(entered: Office, request: Int) -> Int {
  entered.ground.fixed.count(it => Int(it.block.id) == request)
    + entered.ground.handed_back.count(it => Int(it.id) == request)
}

// Only an issued week has fixed blocks or hand-backs. Each is part of its request, and no request
// has two.
pub spec fn is_issue_sound(entered: Office) -> Bool {
  opaque
  (fixed, handed_back) = (entered.ground.fixed, entered.ground.handed_back)
  (entered.issued_cards is not none or (fixed.is_empty() and handed_back.is_empty()))
    and fixed.all(it => entered.requests.any(request => is_part_of(it.block, request)))
    and handed_back.all(it => entered.requests.any(request => is_part_of(it, request)))
    and every id: Int { promises_for(entered, id) <= 1 }
}

pub spec fn stay_sound(was: Office, now: Office) -> Bool {
  not are_sound(was) or (are_sound(now) and (not is_issue_sound(was) or is_issue_sound(now)))
}

// The rest are lemmas, for the edits and for reading a backup.

pub proof fn next_is_unused(entered: Office) {
  claim if are_sound(entered) {
    id = BlockId(entered.next_id)
    entered.ground.regulars.all(it => it.block.id != id)
      and entered.requests.all(it => it.id != id)
      and entered.ground.apart_from(id) == entered.ground.regulars
  }

  prove if are_sound(entered) { uses(entered, entered.next_id) == 0 }
}

pub proof fn replacing_a_request(was: Office, now: Office, at: Int, moved: Block) {
  require 0 <= at < was.requests.size and was.requests[at].id == moved.id
  require identical(was, Office { ..now, requests: was.requests, kept_reasons: was.kept_reasons })
  require now.requests == was.requests.with_item_at(at, moved)
  require not was.ground.is_fixed_or_handed_back(moved.id) or was.requests[at] == moved
  claim if is_placed(was, moved) { stay_sound(was, now) }
}

pub proof fn replacing_a_regular(was: Office, now: Office, moved: Regular) {
  require identical(was, Office { ..now, ground: was.ground })
  require now.ground.regulars == was.ground.apart_from(moved.block.id) + [moved]
  require now.ground.fixed == was.ground.fixed and now.ground.handed_back == was.ground.handed_back
  claim if was.ground.regulars.any(it => it.block.id == moved.block.id)
      and is_placed(was, moved.block) {
    stay_sound(was, now)
  }

  if was.ground.regulars.any(it => it.block.id == moved.block.id) {
    prove every id: Int { uses(now, id) <= uses(was, id) }
  }
}

pub proof fn removing_a_vendor(was: Office, now: Office, gone: VendorId) {
  require now.vendors == was.vendors.filter(it => it.id != gone)
  require now.ground.regulars == was.ground.regulars.filter(it => it.block.vendor != gone)
  require now.ground.fixed == was.ground.fixed.filter(it => it.block.vendor != gone)
  require now.ground.handed_back == was.ground.handed_back.filter(it => it.vendor != gone)
  require (now.issued_cards is none) == (was.issued_cards is none)
  require now.requests == was.requests.filter(it => it.vendor != gone)
  require identical(now.pitches, was.pitches) and now.next_id == was.next_id
  claim stay_sound(was, now)

  prove every id: Int { uses(now, id) <= uses(was, id) }
  prove every id: Int { promises_for(now, id) <= promises_for(was, id) }
}

pub proof fn removing_a_pitch(was: Office, now: Office, gone: PitchId) {
  require identical(now.pitches, was.pitches.filter(it => it.id != gone))
  require now.ground.regulars == was.ground.regulars.filter(it => it.block.pitch != gone)
  require now.ground.fixed == was.ground.fixed.filter(it => it.block.pitch != gone)
  require now.ground.handed_back == was.ground.handed_back.filter(it => it.pitch != gone)
  require now.issued_cards == was.issued_cards
  require now.requests == was.requests.filter(it => it.pitch != gone)
  require now.vendors == was.vendors and now.next_id == was.next_id
  claim stay_sound(was, now)

  prove every id: Int { uses(now, id) <= uses(was, id) }
  prove every id: Int { promises_for(now, id) <= promises_for(was, id) }
}

pub proof fn distinct_means_once(ids: [Int]) {
  claim ids.all_distinct(id => id) == every id: Int { ids.count(it => it == id) <= 1 }

  if ids.last() is some(last) {
    distinct_means_once(ids[..ids.size - 1])

    prove ids.count(it => it == last) == ids[..ids.size - 1].count(it => it == last) + 1
  }
}
