import ./blocks { BlockId }
import ./edits { add_block, set_released }
import ./issuing { hand_back, issue_cards }
import ./offices {
  ann, anns_fixed, bobs_fixed, cal, cals_released, market, small_office, span, station, steps,
  with_two_fixed_blocks,
}
import ./towns { OneOfThree, Town }
import ./week

test "going away hands back just that vendor's fixed blocks, and coming back cancels just those" {
  var entered = with_two_fixed_blocks()
  add_block(edit entered, :request, ann, market, span(15, 17))
  issue_cards(edit entered)
  afternoon = copy entered.requests[2]
  hand_back(edit entered, afternoon.id)
  for _ in 0..each(1, 2) { go_away(edit entered, ann) }
  expect entered.ground.handed_back == [afternoon, anns_fixed]
    and week.settle(entered).awards == [bobs_fixed]

  come_back(edit entered, ann)
  expect entered.ground.handed_back == [afternoon] and entered.waiting() == [anns_fixed]
  expect entered.ground.fixed.map(it => it.block) == [bobs_fixed]
}

test "hours drawn while away may lie under a fixed block, but then bar the way back" {
  (pitch, note) = each((station, ""), (steps, ", which is too close"))
  var entered = with_two_fixed_blocks()
  go_away(edit entered, cal)
  add_block(edit entered, :regular, cal, pitch, span(10, 12))
  before = copy entered
  expect come_back(edit entered, cal) fails Objection {
    message: "Ann has a fixed block at Station, Mon 8:00–11:00{note}. Hand it back, or release Cal's regular hours at {before.pitch_name(pitch)}, Mon 10:00–12:00.",
  }

  expect entered == before
  expect set_released(edit entered, cals_released.id, false) fails Objection { .. }
  set_released(edit entered, BlockId(10), true)
  come_back(edit entered, cal)
  expect week.settle(entered).awards == [anns_fixed, bobs_fixed]
}

test "an away vendor's regular hours can't become another regular's" {
  var entered = small_office()
  add_block(edit entered, :regular, cal, station, span(8, 11))
  go_away(edit entered, cal)
  expect add_block(edit entered, :regular, ann, steps, span(10, 12)) fails Objection { .. }
}

test "being away gives everyone else the week that clearing the vendor's blocks would" (
  town: Town,
  who: OneOfThree,
) {
  before = Town { ..town, away: none }.to_office()
  vendor = before.vendors[who].id
  var entered = copy before, cleared = copy before
  go_away(edit entered, vendor)
  for theirs in before.blocks().filter(it => it.vendor == vendor) {
    edits.remove_block(edit cleared, theirs.id)
  }

  expect week.settle(entered) == week.settle(cleared)
  come_back(edit entered, vendor)
  expect entered == before
}
