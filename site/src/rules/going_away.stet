// Ticks a vendor as away this week, and brings them back.
import ./blocks { VendorId }
import ./edits { Objection, objection_to }
import ./ids
import ./office { Office }

// Every request and regular block is as it was, so each keeps its rank or its release. Nobody else
// has gone away or come back.
spec fn keeps_the_entries(was: Office, now: Office, vendor: VendorId) -> Bool {
  identical(was, Office { ..now, ground: was.ground })
    and now.ground.regulars == was.ground.regulars
    and now.ground.close == was.ground.close
    and every other: VendorId {
      other == vendor or now.ground.away.get(other) == was.ground.away.get(other)
    }
}

pub fn go_away(edit entered: Office, vendor: VendorId) {
  spec was = old entered
  spec theirs = was.ground.fixed.filter(it => it.block.vendor == vendor).map(it => it.block)
  claim ids.stay_sound(was, entered) and keeps_the_entries(was, entered, vendor)
  claim entered.ground.away.has(vendor)

  // Their fixed blocks are handed back, and everyone else's stand.
  claim entered.ground.fixed == was.ground.fixed.filter(it => it.block.vendor != vendor)
  claim entered.ground.handed_back == was.ground.handed_back + theirs
  claim if not was.ground.away.has(vendor) {
    entered.ground.away.get(vendor) is some(requests) and requests == theirs.map(it => it.id)
  }

  entered.ground.go_away(vendor)
}

pub fn come_back(edit entered: Office, vendor: VendorId) {
  spec was = old entered
  claim ids.stay_sound(was, entered) and keeps_the_entries(was, entered, vendor)
  claim succeeds == every it in was.ground.regulars {
    it.block.vendor != vendor or it.is_released or was.ground.clears_fixed(it.block)
  }

  claim if fails { identical(entered, was) } else { not entered.ground.away.has(vendor) }

  // Every fixed block stands, and just the hand-backs that going away made are cancelled.
  claim entered.ground.fixed == was.ground.fixed
  claim if succeeds {
    entered.ground.handed_back == was.ground.handed_back.filter(
      it => it.vendor != vendor or not was.ground.was_handed_back_by_going(it)
    )
  }

  entered.ground.come_back(vendor) catch clash {
    hours = entered.place_and_time(clash.other)
    fail Objection {
      message: "{objection_to(clash, entered).message} Hand it back, or release {entered.vendor_name(vendor)}'s regular hours at {hours}.",
    }
  }
}
