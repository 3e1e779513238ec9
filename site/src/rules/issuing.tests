import ./blocks { Block, BlockId }
import ./edits { Objection, add_block, put_block, set_released }
import ./going_away
import ./offices { ann, block, bob, cal, market, small_office, span, station, steps }
import ./roster { PitchDetails }

const anns = block(7, ann, station, span(8, 11))
const bobs = block(8, bob, market, span(10, 13))
const cals = block(9, cal, station, span(8, 10))

// Ann and Bob have fixed blocks, and Ann's is over hours that Cal has released.
fn issued() -> Office {
  var entered = Office { ..small_office(), requests: [anns, bobs] }
  entered.ground.add(cals, is_released: true)
  issue_cards(edit entered)
  entered
}

test "regular hours can't be added where a fixed block would clash" {
  (vendor, pitch, note) =
    each((cal, station, ""), (ann, market, ""), (cal, steps, ", which is too close"))
  var entered = issued()
  expect add_block(edit entered, :regular, vendor, pitch, span(10, 12)) fails Objection {
    message: "Ann has a fixed block at Station, Mon 8:00–11:00{note}.",
  }
}

test "released hours can be moved under a fixed block, and taken back only once they're clear" {
  var entered = issued()
  put_block(edit entered, :regular, Block { ..cals, span: span(9, 12) })
  expect set_released(edit entered, cals.id, false) fails Objection { .. }
  put_block(edit entered, :regular, Block { ..cals, span: span(11, 13) })
  set_released(edit entered, cals.id, false)
  expect put_block(edit entered, :regular, cals) fails Objection { .. }
}

test "a fixed request can be saved as it is, but not changed" {
  var entered = issued()
  put_block(edit entered, :request, anns)
  changed = each(Block { ..anns, pitch: steps }, Block { ..anns, span: span(8, 12) })
  expect put_block(edit entered, :request, changed) fails Objection {
    message: "Ann has a fixed block at Station, Mon 8:00–11:00, so this request can't be changed.",
  }

  expect entered == issued()
}

test "a pitch can't be marked too close to a fixed block while its regular is there" {
  var entered = issued()
  add_block(edit entered, :regular, cal, steps, span(12, 14))
  details = PitchDetails { id: steps, name: "Steps", neighbours: [market] }
  expect roster.save_pitch(edit entered, details) fails Objection {
    message: "A fixed block would clash: Cal (Steps, Mon 12:00–14:00) and Bob (Market, Mon 10:00–13:00). Change one of those first.",
  }

  set_released(edit entered, BlockId(10), true)
  roster.save_pitch(edit entered, details)
}

test "removing a request, its vendor or its pitch takes its fixed block or hand-back, and no other" {
  var entered = issued()
  if each(true, false) { entered.ground.hand_back(anns.id) }
  match each(0, 1, 2) {
    0 => edits.remove_block(edit entered, anns.id)
    1 => roster.remove_vendor(edit entered, ann)
    else => roster.remove_pitch(edit entered, station)
  }

  expect entered.ground.fixed.map(it => it.block) == [bobs]
    and entered.ground.handed_back.is_empty()
}

test "a handed-back request can't be changed, and stays handed back if the week is settled afresh" {
  var entered = issued()
  entered.ground.hand_back(anns.id)
  settle_afresh(edit entered)
  expect week.settle(entered).awards == [bobs]
  expect put_block(edit entered, :request, Block { ..anns, pitch: market }) fails Objection {
    message: "Ann has handed back Station, Mon 8:00–11:00, so this request can't be changed.",
  }
}

test "handing back a trimmed block excuses its own hours, and not the rest of its request" {
  var entered = issued()
  add_block(edit entered, :request, cal, steps, span(9, 15))
  issue_cards(edit entered)
  entered.ground.hand_back(BlockId(10))
  expect entered.ground.handed_back.map(it => it.span) == [span(11, 15)]
  share = week.share_of(cal, entered, week.settle(entered).awards)
  expect (share.hours, share.missed) == (0, 2)
}

test "going away hands back just that vendor's fixed blocks, and coming back cancels just those" {
  var entered = issued()
  add_block(edit entered, :request, ann, market, span(15, 17))
  issue_cards(edit entered)
  afternoon = copy entered.requests[2]
  hand_back(edit entered, afternoon.id)
  for _ in 0..each(1, 2) { going_away.go_away(edit entered, ann) }
  expect entered.ground.handed_back == [afternoon, anns] and week.settle(entered).awards == [bobs]

  going_away.come_back(edit entered, ann)
  expect entered.ground.handed_back == [afternoon] and entered.waiting() == [anns]
  expect entered.ground.fixed.map(it => it.block) == [bobs]
}

test "hours drawn while away may lie under a fixed block, but then bar the way back" {
  (pitch, note) = each((station, ""), (steps, ", which is too close"))
  var entered = issued()
  going_away.go_away(edit entered, cal)
  add_block(edit entered, :regular, cal, pitch, span(10, 12))
  before = copy entered
  expect going_away.come_back(edit entered, cal) fails Objection {
    message: "Ann has a fixed block at Station, Mon 8:00–11:00{note}. Hand it back, or release Cal's regular hours at {before.pitch_name(pitch)}, Mon 10:00–12:00.",
  }

  expect entered == before
  expect set_released(edit entered, cals.id, false) fails Objection { .. }
  set_released(edit entered, BlockId(10), true)
  going_away.come_back(edit entered, cal)
  expect week.settle(entered).awards == [anns, bobs]
}

test "an away vendor's regular hours can't become another regular's" {
  var entered = small_office()
  add_block(edit entered, :regular, cal, station, span(8, 11))
  going_away.go_away(edit entered, cal)
  expect add_block(edit entered, :regular, ann, steps, span(10, 12)) fails Objection { .. }
}
