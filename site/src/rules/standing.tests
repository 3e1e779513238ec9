import ./calendar
import ./edits { add_block, set_busy }
import ./office { Office }
import ./offices { ann, bob, cal, first_monday, small_office, span, station }
import ./roster { PitchDetails }
import ./week

// Each row is a vendor, their busy hours and their missed hours.
fn record_of(rows: [(VendorId, WeekHours, WeekHours)]) -> PastWeek {
  shares = rows.map(((vendor, busy, missed)) => Share { vendor, hours: 20, busy, missed })
  PastWeek { monday: first_monday, shares }
}

fn order(history: [PastWeek]) -> List<VendorId> {
  pick_order([ann, bob, cal], history).map(it => it.vendor)
}

expect order([]) == [ann, bob, cal]

test "the fewest busy hours go first, and then the most missed" {
  expect order([record_of([(ann, 6, 9), (bob, 2, 0), (cal, 2, 3)])]) == [cal, bob, ann]
}

test "a week away doesn't move a vendor up" {
  history = [
    record_of([(ann, 6, 0), (bob, 5, 0), (cal, 4, 0)]),
    record_of([(bob, 5, 0), (cal, 4, 0)]),
  ]
  expect order(history) == [cal, bob, ann]
}

test "a newcomer goes after only those who had nothing busy and missed out" {
  expect order([record_of([(ann, 1, 0), (cal, 0, 2)])]) == [cal, bob, ann]
}

test "the fifth week back only breaks a tie" {
  level = record_of([(ann, 3, 0), (bob, 3, 0), (cal, 3, 0)])
  anns_best = record_of([(ann, 30, 0), (bob, 3, 0), (cal, 3, 0)])
  expect order([anns_best, level, level, level]) == [bob, cal, ann]
  expect order([anns_best, level, level, level, level]) == [bob, cal, ann]

  anns_worst = record_of([(ann, 2, 0), (bob, 3, 0), (cal, 3, 0)])
  expect order([anns_best, anns_worst, level, level]) == [bob, cal, ann]
  expect order([anns_best, anns_worst, level, level, level]) == [ann, bob, cal]
}

test "of two who have always missed out, the one who was added first goes first" {
  history = [
    record_of([(bob, 0, 3), (cal, 3, 0)]),
    record_of([(ann, 0, 3), (bob, 0, 3), (cal, 3, 0)]),
  ]
  expect order(history) == [ann, bob, cal]
}

test "a vendor with no recorded weeks counts as having had no hours in any" {
  idle = record_of([(ann, 0, 0), (cal, 0, 0)])
  expect order([record_of([(ann, 1, 0), (cal, 0, 1)]), idle, idle, idle, idle]) == [cal, bob, ann]
}

test "two vendors who keep asking for the same hours get them week about, busy or not" {
  var entered = small_office()
  set_busy(edit entered, station, span(8, 11), each(true, false))
  for vendor in [ann, bob] {
    add_block(edit entered, :request, vendor, station, span(8, 11))
  }

  for winner in [ann, bob, ann, bob, ann, bob, ann, bob] {
    expect week.settle(entered).awards.map(it => it.vendor) == [winner]
    calendar.close_week(edit entered, true)
  }
}

test "the last of six vendors who keep asking for the same hours gets them in the sixth week" {
  var entered = small_office()
  for name in ["Dee", "Eve", "Fay"] { roster.add_vendor(edit entered, name) }
  set_busy(edit entered, station, span(8, 11), true)
  for vendor in copy entered.vendors {
    add_block(edit entered, :request, vendor.id, station, span(8, 11))
  }

  for winner in ["Ann", "Bob", "Cal", "Dee", "Eve", "Fay"] {
    expect week.settle(entered).awards.map(it => entered.vendor_name(it.vendor)) == [winner]
    calendar.close_week(edit entered, true)
  }
}

type Rivals = Int where 2 <= it <= 9

// These are the ways in which losing shows in a vendor's record.
type Loss = misses_hours | misses_busy_hours | falls_back_to_quiet_hours

test "however many vendors keep asking for the same hours, each has them before anyone has them again" (
  rivals: Rivals,
  loss: Loss,
  are_regulars: Bool,
) {
  var entered = Office { ..small_office(), vendors: [] }
  set_busy(edit entered, station, span(8, 11), loss != :misses_hours)
  for number in 0..rivals {
    vendor = roster.add_vendor(edit entered, "Vendor {number}")
    own_pitch = roster.save_pitch(edit entered, PitchDetails { name: "Pitch {number}" })
    set_busy(edit entered, own_pitch, span(16, 18), true)
    if are_regulars {
      add_block(edit entered, :regular, vendor, own_pitch, span(15, 19))
    }

    add_block(edit entered, :request, vendor, station, span(8, 11))
    if loss == :falls_back_to_quiet_hours {
      add_block(edit entered, :request, vendor, own_pitch, span(8, 11))
    }
  }

  var winners = List<VendorId>()
  for _ in 0..3 * rivals {
    winners += week.settle(entered).awards.filter(it => it.pitch == station).map(it => it.vendor)
    calendar.close_week(edit entered, true)
  }

  expect winners.chunks(rivals).map(lap => Set.of(lap).size) == [rivals, rivals, rivals]
}
