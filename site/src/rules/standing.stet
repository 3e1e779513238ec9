// Who picks first, going by how each vendor has fared in recent weeks.
import json { Json }
import time { Date }
import ./blocks { VendorId }
import ./hours { hours_a_day }

pub const weeks_remembered = 4

pub type WeekHours = Int where 0 <= it <= 7 * hours_a_day

// How a vendor fared in one week. A missed hour is one that they asked for and had no pitch in.
pub data Share is Json { vendor: VendorId, hours: WeekHours, busy: WeekHours, missed: WeekHours }

// A vendor who was away has no share in that week, so a holiday doesn't count as missing out.
pub data PastWeek is Json { monday: Date, shares: List<Share> }

// How a week went, where less is worse: the hours missed, as a negative, and then the busy hours.
pub type Fortune = (Int, Int)

// A vendor's totals over the recent weeks that they took part in.
pub data Standing {
  key vendor: VendorId,
  weeks: Int,
  busy: Size,
  missed: Size,
  // How each of their weeks went, from the latest back to their first. It breaks ties, so it can't
  // forget: a win five weeks ago has to put a vendor behind one who has never won.
  fortunes: List<Fortune>,
} where 0 <= weeks <= weeks_remembered

// The history has the weeks in the order that they were closed.
pub fn recent(history: [PastWeek]) -> [PastWeek] {
  history[max(0, history.size - weeks_remembered)..]
}

pub fn PastWeek.share_of(self, vendor: VendorId) -> Share? {
  @shares.first_where(share => share.vendor == vendor)
}

spec fn share_back(vendor: VendorId, history: [PastWeek], weeks_ago: Int) -> Share? {
  if weeks_ago < 1 or weeks_ago > history.size { return none }
  history[history.size - weeks_ago].shares.first_where(it => it.vendor == vendor)
}

// The four weeks are written out, so that a slip in `recent` or in its limit can't change this too.
spec fn adds_up(totals: Standing, history: [PastWeek]) -> Bool {
  shares = [4, 3, 2, 1].filter_map(weeks_ago => share_back(totals.vendor, history, weeks_ago))
  totals.weeks == shares.size
    and totals.busy == shares.sum(it => it.busy)
    and totals.missed == shares.sum(it => it.missed)
}

// Every vendor's list is filled out to the same length with their earliest week, so that having
// more weeks on record decides nothing. A vendor with none counts as having had no hours.
fn fortunes_of(vendor: VendorId, history: [PastWeek]) -> List<Fortune> {
  spec own = history.filter_map(week => week.shares.first_where(it => it.vendor == vendor))
  claim result.size == history.size
  claim every back, fortune in result {
    if own.is_empty() {
      fortune == (0, 0)
    } else {
      share = own[max(0, own.size - 1 - back)]
      fortune.0 == -share.missed and fortune.1 == share.busy
    }
  }

  latest_first = history.filter_map(week => week.share_of(vendor)).reversed()
  List.filled_by(history.size, back => {
    if (latest_first.get(back) else latest_first.last()) is some(share) {
      (-Int(share.missed), Int(share.busy))
    } else {
      (0, 0)
    }
  })
}

pub fn standing_of(vendor: VendorId, history: [PastWeek]) -> Standing {
  claim never panics
  claim result.vendor == vendor and adds_up(result, history)
  claim result.fortunes == fortunes_of(vendor, history)

  shares = recent(history).filter_map(week => week.share_of(vendor))

  // Going back one more week adds just that week's share.
  prove every weeks_ago in 1..=4 {
    (from, next) = (max(0, history.size - weeks_ago), max(0, history.size - weeks_ago + 1))
    since = history[next..].filter_map(week => week.share_of(vendor))
    history[from..].filter_map(week => week.share_of(vendor))
      == if share_back(vendor, history, weeks_ago) is some(share) { [share] + since } else { since }
  }

  prove shares == [4, 3, 2, 1].filter_map(weeks_ago => share_back(vendor, history, weeks_ago)) by {
    cases min(history.size, 4)
  }

  Standing {
    vendor,
    weeks: shares.size,
    busy: shares.sum(it => it.busy),
    missed: shares.sum(it => it.missed),
    fortunes: fortunes_of(vendor, history),
  }
}

// Twelfths keep an average of up to four weeks exact.
fn Standing.sort_key(self) -> (Int, Int, [Fortune]) {
  scale = 12 / max(@weeks, 1)
  (@busy * scale, -@missed * scale, @fortunes[..])
}

// Fewer busy hours a week is worse, and then more hours missed. Vendors who take a block in turn
// are often level on both, so the latest of their weeks that differed decides.
pub spec fn fared_no_better(a: Standing, b: Standing) -> Bool {
  (a_weeks, b_weeks) = (max(a.weeks, 1), max(b.weeks, 1))
  busy_lead = a.busy * b_weeks - b.busy * a_weeks
  missed_lead = a.missed * b_weeks - b.missed * a_weeks
  if busy_lead != 0 { return busy_lead < 0 }
  if missed_lead != 0 { return missed_lead > 0 }
  a.fortunes <= b.fortunes
}

// `a` fared worse than `b`, or they're level and `a` was added first.
pub spec fn picks_before(a: Standing, b: Standing, vendors: [VendorId]) -> Bool {
  was_added_first = any later in 0..vendors.size {
    any earlier in 0..later { vendors[earlier] == a.vendor and vendors[later] == b.vendor }
  }

  fared_no_better(a, b) and (was_added_first or not fared_no_better(b, a))
}

// Those who fared worst come first. Vendors who are level stay in the order given.
pub fn pick_order(vendors: [VendorId], history: [PastWeek]) -> List<Standing> {
  claim is_permutation(result, vendors.map(vendor => standing_of(vendor, history)))
  claim every later in 0..result.size {
    every earlier in 0..later { picks_before(result[earlier], result[later], vendors) }
  }

  standings = vendors.map(vendor => standing_of(vendor, history))
  prove is_strict_weak_order(standings, (a, b) => a.sort_key() < b.sort_key())
  order = standings.sorted_by(it => it.sort_key())
  prove every later in 0..order.size {
    every earlier in 0..later { order[earlier].sort_key() <= order[later].sort_key() }
  }

  prove every a in order {
    every b in order { fared_no_better(a, b) == (a.sort_key() <= b.sort_key()) }
  } by {
    twelfths_are_exact(a, b)
  }

  order
}

// The vendor has a week among the last four, and every week that they have went like this.
spec fn always_fared(vendor: VendorId, history: [PastWeek], busy: Int, missed: Int) -> Bool {
  [4, 3, 2, 1].any(weeks_ago => share_back(vendor, history, weeks_ago) is not none)
    and every week in history {
      every it in week.shares {
        it.vendor != vendor or (it.busy == busy and it.missed == missed)
      }
    }
}

// Nobody gains or loses a place by having more weeks on record. Vendors whose weeks were all alike
// pick in the order that they were added.
pub proof fn the_level_pick_as_added(
  vendors: [VendorId],
  history: [PastWeek],
  busy: Int,
  missed: Int,
) {
  spec order = pick_order(vendors, history)
  claim every later in 0..order.size {
    every earlier in 0..later {
      (a, b) = (order[earlier].vendor, order[later].vendor)
      if always_fared(a, history, busy, missed) and always_fared(b, history, busy, missed) {
        any second in 0..vendors.size { vendors[second] == b and vendors[..second].has(a) }
      }
    }
  }

  prove every a in order {
    every b in order {
      if always_fared(a.vendor, history, busy, missed)
          and always_fared(b.vendor, history, busy, missed) {
        fared_no_better(a, b)
      }
    }
  } by {
    totals_of_alike_weeks(a.vendor, history, busy, missed)
    totals_of_alike_weeks(b.vendor, history, busy, missed)
  }
}

proof fn totals_of_alike_weeks(vendor: VendorId, history: [PastWeek], busy: Int, missed: Int) {
  spec totals = standing_of(vendor, history)
  claim if always_fared(vendor, history, busy, missed) {
    totals.weeks > 0
      and totals.busy == totals.weeks * busy
      and totals.missed == totals.weeks * missed
      and every it in totals.fortunes { it.0 == -missed and it.1 == busy }
  }

  if always_fared(vendor, history, busy, missed) {
    prove every weeks_ago in 1..=4 {
      if share_back(vendor, history, weeks_ago) is some(it) {
        it.busy == busy and it.missed == missed
      }
    }
  }
}

proof fn twelfths_are_exact(a: Standing, b: Standing) {
  claim fared_no_better(a, b) == (a.sort_key() <= b.sort_key())
}
