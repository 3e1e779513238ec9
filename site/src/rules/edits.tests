import ./offices { ann, block, bob, market, small_office, span, station, steps }

test "a vendor can't ask twice for the same hours of a pitch" {
  var entered = small_office()
  add_block(edit entered, :request, ann, station, span(8, 11))
  expect add_block(edit entered, :request, ann, station, span(10, 12)) fails Objection {
    message: "Ann has already asked for Station, Mon 8:00–11:00.",
  }

  add_block(edit entered, :request, ann, market, span(8, 11))
  add_block(edit entered, :request, bob, station, span(8, 11))
}

test "an edited request keeps its rank" {
  var entered = small_office()
  entered.requests = [block(7, ann, station, span(8, 11)), block(8, ann, market, span(8, 11))]
  put_block(edit entered, :request, block(7, ann, station, span(9, 12)))
  expect entered.requests
    == [block(7, ann, station, span(9, 12)), block(8, ann, market, span(8, 11))]
}

test "edited regular hours stay released, and survive an edit that's refused" {
  var entered = small_office()
  put_block(edit entered, :regular, block(7, ann, station, span(8, 11)))
  put_block(edit entered, :regular, block(8, bob, steps, span(11, 13)))
  entered.ground.set_released(BlockId(8), true)
  put_block(edit entered, :regular, block(8, bob, steps, span(11, 15)))
  expect put_block(edit entered, :regular, block(8, bob, steps, span(10, 15))) fails Objection {
    message: "Ann is the regular at Station, Mon 8:00–11:00, which is too close.",
  }

  expect entered.ground.regulars.map(it => (it.block.span, it.is_released))
    == [(span(8, 11), false), (span(11, 15), true)]
}

test "busy hours can be marked and partly unmarked" {
  var entered = small_office()
  set_busy(edit entered, station, span(8, 12), true)
  set_busy(edit entered, station, span(9, 11), false)
  expect entered.pitches[0].busy == Set.of([(hours.Day.monday, 8), (:monday, 11)])
}
