// Who picks first, going by how each vendor has fared in recent weeks.
import time { Date }
import ./blocks { VendorId }
import ./hours { hours_a_day }

pub const weeks_remembered = 4

pub type WeekHours = Int where 0 <= it <= 7 * hours_a_day

// How a vendor fared in one week. A missed hour is one that they asked for and had no pitch in.
pub data Share { vendor: VendorId, hours: WeekHours, busy: WeekHours, missed: WeekHours }

// A vendor who was away has no share in that week, so a holiday doesn't count as missing out.
pub data PastWeek { monday: Date, shares: List<Share> }

// A vendor's totals over the recent weeks that they took part in.
pub data Standing { key vendor: VendorId, weeks: Int, busy: Size, missed: Size }
  where 0 <= weeks <= weeks_remembered

// The history runs from the oldest week to the newest.
pub fn recent(history: [PastWeek]) -> [PastWeek] {
  history[max(0, history.size - weeks_remembered)..]
}

pub fn PastWeek.share_of(self, vendor: VendorId) -> Share? {
  @shares.first_where(share => share.vendor == vendor)
}

pub fn standing_of(vendor: VendorId, history: [PastWeek]) -> Standing {
  shares = recent(history).filter_map(week => week.share_of(vendor))
  Standing {
    vendor,
    weeks: shares.size,
    busy: shares.sum(it => it.busy),
    missed: shares.sum(it => it.missed),
  }
}

// Twelfths keep an average of up to four weeks exact.
fn Standing.in_twelfths(self) -> (Int, Int) {
  scale = 12 / max(@weeks, 1)
  (@busy * scale, -@missed * scale)
}

// Fewer busy hours a week is worse, and then more hours missed.
pub spec fn fared_no_better(a: Standing, b: Standing) -> Bool {
  (a_weeks, b_weeks) = (max(a.weeks, 1), max(b.weeks, 1))
  busy_lead = a.busy * b_weeks - b.busy * a_weeks
  busy_lead < 0 or (busy_lead == 0 and a.missed * b_weeks >= b.missed * a_weeks)
}

// Those who fared worst come first. Vendors who are level stay in the order given.
pub fn pick_order(vendors: [VendorId], history: [PastWeek]) -> List<Standing> {
  claim is_permutation(result, vendors.map(vendor => standing_of(vendor, history)))
  claim every i in 1..result.size { fared_no_better(result[i - 1], result[i]) }

  order = vendors.map(vendor => standing_of(vendor, history)).sorted_by(it => it.in_twelfths())
  prove every i in 1..order.size { fared_no_better(order[i - 1], order[i]) } by {
    twelfths_are_exact(order[i - 1], order[i])
  }

  order
}

proof fn twelfths_are_exact(a: Standing, b: Standing) {
  require a.in_twelfths() <= b.in_twelfths()
  claim fared_no_better(a, b)
}
