// Who picks first, going by how each vendor has fared in recent weeks.
import json { Json }
import time { Date }
import ./blocks { VendorId }
import ./hours { hours_a_day }

pub const weeks_remembered = 4

pub type WeekHours = Int where 0 <= it <= 7 * hours_a_day

// How a vendor fared in one week. A missed hour is one that they asked for and had no pitch in.
pub data Share is Json { vendor: VendorId, hours: WeekHours, busy: WeekHours, missed: WeekHours }

// A vendor who was away has no share in that week, so a holiday doesn't count as missing out.
pub data PastWeek is Json { monday: Date, shares: List<Share> }

// A vendor's totals over the recent weeks that they took part in, and what they missed in the last
// of those.
pub data Standing {
  key vendor: VendorId,
  weeks: Int,
  busy: Size,
  missed: Size,
  last_missed: WeekHours,
} where 0 <= weeks <= weeks_remembered

// The history runs from the oldest week to the newest.
pub fn recent(history: [PastWeek]) -> [PastWeek] {
  history[max(0, history.size - weeks_remembered)..]
}

pub fn PastWeek.share_of(self, vendor: VendorId) -> Share? {
  @shares.first_where(share => share.vendor == vendor)
}

pub fn standing_of(vendor: VendorId, history: [PastWeek]) -> Standing {
  shares = recent(history).filter_map(week => week.share_of(vendor))
  Standing {
    vendor,
    weeks: shares.size,
    busy: shares.sum(it => it.busy),
    missed: shares.sum(it => it.missed),
    last_missed: shares.last()?.missed else 0,
  }
}

// Twelfths keep an average of up to four weeks exact.
fn Standing.sort_key(self) -> (Int, Int, Int) {
  scale = 12 / max(@weeks, 1)
  (@busy * scale, -@missed * scale, -@last_missed)
}

// Fewer busy hours a week is worse, and then more hours missed. Two vendors who take a block week
// about are level on both, so the last week decides, or the same one would win each tie.
pub spec fn fared_no_better(a: Standing, b: Standing) -> Bool {
  (a_weeks, b_weeks) = (max(a.weeks, 1), max(b.weeks, 1))
  busy_lead = a.busy * b_weeks - b.busy * a_weeks
  missed_lead = a.missed * b_weeks - b.missed * a_weeks
  if busy_lead != 0 { return busy_lead < 0 }
  if missed_lead != 0 { return missed_lead > 0 }
  a.last_missed >= b.last_missed
}

// Those who fared worst come first. Vendors who are level stay in the order given.
pub fn pick_order(vendors: [VendorId], history: [PastWeek]) -> List<Standing> {
  claim is_permutation(result, vendors.map(vendor => standing_of(vendor, history)))
  claim every i in 1..result.size { fared_no_better(result[i - 1], result[i]) }

  order = vendors.map(vendor => standing_of(vendor, history)).sorted_by(it => it.sort_key())
  prove every i in 1..order.size { fared_no_better(order[i - 1], order[i]) } by {
    twelfths_are_exact(order[i - 1], order[i])
  }

  order
}

proof fn twelfths_are_exact(a: Standing, b: Standing) {
  require a.sort_key() <= b.sort_key()
  claim fared_no_better(a, b)
}
