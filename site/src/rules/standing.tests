import ./offices { ann, bob, cal, first_monday }

// Each row is a vendor, their busy hours and their missed hours.
fn week(rows: [(VendorId, WeekHours, WeekHours)]) -> PastWeek {
  shares = rows.map(((vendor, busy, missed)) => Share { vendor, hours: 20, busy, missed })
  PastWeek { monday: first_monday, shares }
}

fn order(history: [PastWeek]) -> List<VendorId> {
  pick_order([ann, bob, cal], history).map(it => it.vendor)
}

expect order([]) == [ann, bob, cal]

test "the fewest busy hours go first, and then the most missed" {
  expect order([week([(ann, 6, 9), (bob, 2, 0), (cal, 2, 3)])]) == [cal, bob, ann]
}

test "a week away doesn't move a vendor up" {
  history = [week([(ann, 6, 0), (bob, 5, 0), (cal, 4, 0)]), week([(bob, 5, 0), (cal, 4, 0)])]
  expect order(history) == [cal, bob, ann]
}

test "a newcomer goes after only those who had nothing busy and missed out" {
  expect order([week([(ann, 1, 0), (cal, 0, 2)])]) == [cal, bob, ann]
}

test "the fifth week back only breaks a tie" {
  level = week([(ann, 3, 0), (bob, 3, 0), (cal, 3, 0)])
  anns_best = week([(ann, 30, 0), (bob, 3, 0), (cal, 3, 0)])
  expect order([anns_best, level, level, level]) == [bob, cal, ann]
  expect order([anns_best, level, level, level, level]) == [bob, cal, ann]

  anns_worst = week([(ann, 2, 0), (bob, 3, 0), (cal, 3, 0)])
  expect order([anns_best, anns_worst, level, level]) == [bob, cal, ann]
  expect order([anns_best, anns_worst, level, level, level]) == [ann, bob, cal]
}

test "of two who have always missed out, the one who was added first goes first" {
  history = [week([(bob, 0, 3), (cal, 3, 0)]), week([(ann, 0, 3), (bob, 0, 3), (cal, 3, 0)])]
  expect order(history) == [ann, bob, cal]
}

test "a vendor with no recorded weeks counts as having had no hours in any" {
  idle = week([(ann, 0, 0), (cal, 0, 0)])
  expect order([week([(ann, 1, 0), (cal, 0, 1)]), idle, idle, idle, idle]) == [cal, bob, ann]
}
