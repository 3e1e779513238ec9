import ./helpers { ann, bob, cat, first_monday }

// Each row is a vendor, their busy hours and their missed hours.
fn week(rows: [(VendorId, WeekHours, WeekHours)]) -> PastWeek {
  shares = rows.map(((vendor, busy, missed)) => Share { vendor, hours: 20, busy, missed })
  PastWeek { monday: first_monday, shares }
}

fn order(history: [PastWeek]) -> List<VendorId> {
  pick_order([ann, bob, cat], history).map(it => it.vendor)
}

expect order([]) == [ann, bob, cat]

test "the fewest busy hours go first, and then the most missed" {
  expect order([week([(ann, 6, 9), (bob, 2, 0), (cat, 2, 3)])]) == [cat, bob, ann]
}

test "a week away doesn't move a vendor up" {
  history = [week([(ann, 6, 0), (bob, 5, 0), (cat, 4, 0)]), week([(bob, 5, 0), (cat, 4, 0)])]
  expect order(history) == [cat, bob, ann]
}

test "a newcomer goes after only those who had nothing busy and missed out" {
  expect order([week([(ann, 1, 0), (cat, 0, 2)])]) == [cat, bob, ann]
}

test "the fifth week back only breaks a tie" {
  level = week([(ann, 3, 0), (bob, 3, 0), (cat, 3, 0)])
  anns_best = week([(ann, 30, 0), (bob, 3, 0), (cat, 3, 0)])
  expect order([anns_best, level, level, level]) == [bob, cat, ann]
  expect order([anns_best, level, level, level, level]) == [bob, cat, ann]

  anns_worst = week([(ann, 2, 0), (bob, 3, 0), (cat, 3, 0)])
  expect order([anns_best, anns_worst, level, level]) == [bob, cat, ann]
  expect order([anns_best, anns_worst, level, level, level]) == [ann, bob, cat]
}

test "of two who have always missed out, the one who was added first goes first" {
  history = [week([(bob, 0, 3), (cat, 3, 0)]), week([(ann, 0, 3), (bob, 0, 3), (cat, 3, 0)])]
  expect order(history) == [ann, bob, cat]
}

test "a vendor with no recorded weeks counts as having had no hours in any" {
  idle = week([(ann, 0, 0), (cat, 0, 0)])
  expect order([week([(ann, 1, 0), (cat, 0, 1)]), idle, idle, idle, idle]) == [cat, bob, ann]
}
