import ./calendar
import ./offices { ann, block, bob, cal, market, small_office, span, station, steps }
import ./roster { PitchDetails }

test "a vendor can't ask twice for the same hours of a pitch" {
  var entered = small_office()
  add_block(edit entered, :request, ann, station, span(8, 11))
  expect add_block(edit entered, :request, ann, station, span(10, 12)) fails Objection {
    message: "Ann has already asked for Station, Mon 8:00–11:00.",
  }

  add_block(edit entered, :request, ann, market, span(8, 11))
  add_block(edit entered, :request, bob, station, span(8, 11))
}

test "an edited request keeps its rank" {
  var entered = small_office()
  entered.requests = [block(7, ann, station, span(8, 11)), block(8, ann, market, span(8, 11))]
  put_block(edit entered, :request, block(7, ann, station, span(9, 12)))
  expect entered.requests
    == [block(7, ann, station, span(9, 12)), block(8, ann, market, span(8, 11))]
}

test "edited regular hours stay released, and survive an edit that's refused" {
  var entered = small_office()
  put_block(edit entered, :regular, block(7, ann, station, span(8, 11)))
  put_block(edit entered, :regular, block(8, bob, steps, span(11, 13)))
  entered.ground.set_released(BlockId(8), true)
  put_block(edit entered, :regular, block(8, bob, steps, span(11, 15)))
  expect put_block(edit entered, :regular, block(8, bob, steps, span(10, 15))) fails Objection {
    message: "Ann is the regular at Station, Mon 8:00–11:00, which is too close.",
  }

  expect entered.ground.regulars.map(it => (it.block.span, it.is_released))
    == [(span(8, 11), false), (span(11, 15), true)]
}

test "busy hours can be marked and partly unmarked" {
  var entered = small_office()
  set_busy(edit entered, station, span(8, 12), true)
  set_busy(edit entered, station, span(9, 11), false)
  expect entered.pitches[0].busy == Set.of([(hours.Day.monday, 8), (:monday, 11)])
}

test "two vendors who keep asking for the same hours get them week about, busy or not" {
  var entered = small_office()
  set_busy(edit entered, station, span(8, 11), each(true, false))
  for vendor in [ann, bob] {
    add_block(edit entered, :request, vendor, station, span(8, 11))
  }

  for winner in [ann, bob, ann, bob, ann, bob, ann, bob] {
    expect week.settle(entered).awards.map(it => it.vendor) == [winner]
    calendar.close_week(edit entered, true)
  }
}

test "the last of six vendors who keep asking for the same hours gets them in the sixth week" {
  var entered = small_office()
  for name in ["Dee", "Eve", "Fay"] { roster.add_vendor(edit entered, name) }
  set_busy(edit entered, station, span(8, 11), true)
  for vendor in copy entered.vendors {
    add_block(edit entered, :request, vendor.id, station, span(8, 11))
  }

  for winner in ["Ann", "Bob", "Cal", "Dee", "Eve", "Fay"] {
    expect week.settle(entered).awards.map(it => entered.vendor_name(it.vendor)) == [winner]
    calendar.close_week(edit entered, true)
  }
}

type Rivals = Int where 2 <= it <= 9

// These are the ways in which losing shows in a vendor's record.
type Loss = misses_hours | misses_busy_hours | falls_back_to_quiet_hours

test "however many vendors keep asking for the same hours, each has them before anyone has them again" (
  rivals: Rivals,
  loss: Loss,
  are_regulars: Bool,
) {
  var entered = Office { ..small_office(), vendors: [] }
  set_busy(edit entered, station, span(8, 11), loss != :misses_hours)
  for number in 0..rivals {
    vendor = roster.add_vendor(edit entered, "Vendor {number}")
    own_pitch = roster.save_pitch(edit entered, PitchDetails { name: "Pitch {number}" })
    set_busy(edit entered, own_pitch, span(16, 18), true)
    if are_regulars {
      add_block(edit entered, :regular, vendor, own_pitch, span(15, 19))
    }

    add_block(edit entered, :request, vendor, station, span(8, 11))
    if loss == :falls_back_to_quiet_hours {
      add_block(edit entered, :request, vendor, own_pitch, span(8, 11))
    }
  }

  var winners = List<VendorId>()
  for _ in 0..3 * rivals {
    winners += week.settle(entered).awards.filter(it => it.pitch == station).map(it => it.vendor)
    calendar.close_week(edit entered, true)
  }

  expect winners.chunks(rivals).map(lap => Set.of(lap).size) == [rivals, rivals, rivals]
}

test "closing a week ends its releases, and doesn't record a regular who released all their hours" {
  var entered = small_office()
  put_block(edit entered, :regular, block(7, cal, station, span(8, 11)))
  entered.ground.set_released(BlockId(7), true)
  add_block(edit entered, :request, ann, station, span(8, 11))
  calendar.close_week(edit entered, false)
  expect "{entered.monday}" == "2027-01-11"
  expect entered.history[0].shares.map(it => it.vendor) == [ann]
  expect entered.requests.is_empty() and entered.ground.held().size == 1
}
