import ./offices { after_closing, date, recorded_days }

test "closing and reopening go by the week, though old records are doubled, later or misdated" {
  var entered = Office { ..after_closing(6), monday: date(8) }
  for at, day in [15, 8, 7, 14, 15, 1] { entered.history[at].monday = date(day) }
  expect [1, 8, 15, 22].map(day => weeks_closed_from(entered, date(day))) == [3, 2, 1, 0]

  var reopened = copy entered
  go_to_week(edit reopened, date(8))
  expect recorded_days(reopened) == [7, 1]

  close_week(edit entered, true)
  expect recorded_days(entered) == [15, 7, 15, 1, 8]
}
