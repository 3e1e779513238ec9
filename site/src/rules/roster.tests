import ./offices { ann, bob, market, small_office, span, station, steps }

test "a name can't be blank, or one that's taken" {
  var entered = small_office()
  expect add_vendor(edit entered, each(" ", " aNN ")) fails Objection { .. }
  expect rename_vendor(edit entered, bob, "ann") fails Objection { .. }
  expect save_pitch(edit entered, PitchDetails { name: "MARKET" }) fails Objection { .. }
  rename_vendor(edit entered, bob, " BOB ")
  expect entered.vendors.map(it => it.name) == ["Ann", "BOB", "Cal"]
}

test "marking pitches too close names the regulars who are in the way" {
  var entered = small_office()
  edits.add_block(edit entered, :regular, ann, station, span(8, 11))
  edits.add_block(edit entered, :regular, bob, market, span(10, 12))
  details = PitchDetails { id: market, name: "Market", neighbours: [station] }
  expect save_pitch(edit entered, details) fails Objection {
    message: "Regulars hold both pitches at once: Ann (Station, Mon 8:00–11:00) and Bob (Market, Mon 10:00–12:00). Change one of those first.",
  }
}

test "removing a vendor or a pitch takes its blocks, and no others" {
  var entered = small_office()
  kind = each(edits.Kind.request, edits.Kind.regular)
  edits.add_block(edit entered, kind, ann, station, span(8, 11))
  edits.add_block(edit entered, kind, bob, steps, span(11, 13))
  edits.add_block(edit entered, kind, bob, market, span(13, 15))
  remove_vendor(edit entered, ann)
  remove_pitch(edit entered, steps)
  expect entered.blocks().map(it => (it.vendor, it.pitch)) == [(bob, market)]
  expect entered.ground.close.is_empty()
}

test "a form that was left open can't bring back a removed pitch" {
  var entered = small_office()
  remove_pitch(edit entered, steps)
  expect save_pitch(edit entered, PitchDetails { id: steps, name: "Steps" }) fails Objection { .. }
  save_pitch(edit entered, PitchDetails { id: station, name: "Station", neighbours: [steps] })
  expect entered.ground.close.is_empty()
}
