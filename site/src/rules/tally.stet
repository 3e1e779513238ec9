// What the claims mean by a vendor's hours. It shares no code with the counting, and is never run.
import ./blocks { Block, VendorId }
import ./hours { Day, closing, opening }
import ./office { Office }
import ./standing { PastWeek, Share }

spec fn covers(block: Block, vendor: VendorId, day: Day, hour: Int) -> Bool {
  block.vendor == vendor and block.span.day == day and block.span.from <= hour < block.span.to
}

pub spec fn is_covered(blocks: [Block], vendor: VendorId, day: Day, hour: Int) -> Bool {
  blocks.any(block => covers(block, vendor, day, hour))
}

pub spec fn is_busy(
  entered: Office,
  awards: [Block],
  vendor: VendorId,
  day: Day,
  hour: Int,
) -> Bool {
  any block in awards {
    covers(block, vendor, day, hour)
      and entered.pitches.first_where(it => it.id == block.pitch) is some(pitch)
      and pitch.busy.has((day, hour))
  }
}

// The vendor asked for this hour, hasn't handed it back, and isn't away.
spec fn is_wanted(entered: Office, vendor: VendorId, day: Day, hour: Int) -> Bool {
  is_covered(entered.requests, vendor, day, hour)
    and not is_covered(entered.ground.handed_back, vendor, day, hour)
    and not entered.ground.away.has(vendor)
}

pub spec fn is_missed(
  entered: Office,
  awards: [Block],
  vendor: VendorId,
  day: Day,
  hour: Int,
) -> Bool {
  is_wanted(entered, vendor, day, hour) and not is_covered(awards, vendor, day, hour)
}

spec fn hours_when(days: [Day], holds: fn(Day, Int) -> Bool) -> Int {
  days.sum(day => range_list(opening, closing).count(hour => holds(day, hour)))
}

pub spec fn counts_days(share: Share, entered: Office, awards: [Block], days: [Day]) -> Bool {
  vendor = share.vendor
  share.hours == hours_when(days, (day, hour) => is_covered(awards, vendor, day, hour))
    and share.busy == hours_when(days, (day, hour) => is_busy(entered, awards, vendor, day, hour))
    and share.missed
      == hours_when(days, (day, hour) => is_missed(entered, awards, vendor, day, hour))
}

pub spec fn is_true_share(share: Share, entered: Office, awards: [Block]) -> Bool {
  counts_days(share, entered, awards, Day.all)
}

pub spec fn took_part(vendor: VendorId, entered: Office, awards: [Block]) -> Bool {
  awards.any(it => it.vendor == vendor) or any day: Day {
    any hour: Int { is_wanted(entered, vendor, day, hour) }
  }
}

// A closed week has a true share for each vendor who had hours or wanted some, and no others.
pub spec fn is_true_record(closed: PastWeek, entered: Office, awards: [Block]) -> Bool {
  present = entered.vendors.map(it => it.id).filter(id => took_part(id, entered, awards))
  closed.monday == entered.monday
    and closed.shares.map(it => it.vendor) == present
    and closed.shares.all(share => is_true_share(share, entered, awards))
}

// A block has at least one hour, and that hour is either worked or missed.
pub proof fn taking_part_shows(share: Share, entered: Office, awards: [Block]) {
  require is_true_share(share, entered, awards)
  claim took_part(share.vendor, entered, awards) == (share.hours > 0 or share.missed > 0)

  vendor = share.vendor
  if awards.first_where(it => it.vendor == vendor) is some(block) {
    one_hour_counts(
      block.span.day,
      block.span.from,
      (day, hour) => is_covered(awards, vendor, day, hour),
    )
  } else if took_part(vendor, entered, awards) {
    prove every wanted_day: Day {
      every wanted_hour: Int {
        if is_wanted(entered, vendor, wanted_day, wanted_hour) { share.missed > 0 }
      }
    } by {
      if is_wanted(entered, vendor, wanted_day, wanted_hour) {
        one_hour_counts(
          wanted_day,
          wanted_hour,
          (day, hour) => is_missed(entered, awards, vendor, day, hour),
        )
      }
    }
  } else {
    no_hours_count((day, hour) => is_covered(awards, vendor, day, hour))
    no_hours_count((day, hour) => is_missed(entered, awards, vendor, day, hour))
  }
}

proof fn no_hours_count(holds: fn(Day, Int) -> Bool) {
  require every day in Day.all {
    every hour in range_list(opening, closing) { not holds(day, hour) }
  }

  claim hours_when(Day.all, holds) == 0

  prove every day in Day.all {
    range_list(opening, closing).count(it => holds(day, it)) == 0
  }
}

proof fn one_hour_counts(day: Day, hour: Int, holds: fn(Day, Int) -> Bool) {
  require opening <= hour < closing and holds(day, hour)
  claim hours_when(Day.all, holds) > 0

  prove range_list(opening, closing)[hour - opening] == hour
  prove range_list(opening, closing).count(it => holds(day, it)) > 0
}
