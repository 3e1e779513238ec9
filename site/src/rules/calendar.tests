import ./blocks { BlockId }
import ./edits { add_block, put_block }
import ./offices {
  after_closing, ann, block, cal, date, recorded_days, small_office, span, station,
}

test "closing a week ends its releases, and doesn't record a regular who released all their hours" {
  var entered = small_office()
  put_block(edit entered, :regular, block(7, cal, station, span(8, 11)))
  entered.ground.set_released(BlockId(7), true)
  add_block(edit entered, :request, ann, station, span(8, 11))
  close_week(edit entered, false)
  expect "{entered.monday}" == "2027-01-11"
  expect entered.history[0].shares.map(it => it.vendor) == [ann]
  expect entered.requests.is_empty() and entered.ground.held().size == 1
}

test "closing and reopening go by the week, though old records are doubled, later or misdated" {
  var entered = Office { ..after_closing(6), monday: date(8) }
  for at, day in [15, 8, 7, 14, 15, 1] { entered.history[at].monday = date(day) }
  expect [1, 8, 15, 22].map(day => weeks_closed_from(entered, date(day))) == [3, 2, 1, 0]

  var reopened = copy entered
  go_to_week(edit reopened, date(8))
  expect recorded_days(reopened) == [7, 1]

  close_week(edit entered, true)
  expect recorded_days(entered) == [15, 7, 15, 1, 8]
}
