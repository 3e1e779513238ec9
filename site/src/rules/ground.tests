import ./offices { ann, block, bob, market, span, station, steps }

const anns_morning = block(1, ann, station, span(8, 11))

fn ann_at_the_station() -> Ground {
  var ground = Ground()
  ground.set_neighbours(station, [steps])
  ground.add(anns_morning)
  ground
}

test "regular hours can't clash by pitch, by closeness or by vendor" {
  var ground = ann_at_the_station()
  (vendor, pitch) = each((bob, station), (bob, steps), (ann, market))
  expect ground.add(block(2, vendor, pitch, span(10, 12))) fails Clash { .. }
  ground.add(block(2, vendor, pitch, span(11, 12)))
  ground.add(block(3, vendor, pitch, span(8, 11, day: :tuesday)))
  expect ground.held().size == 3
}

test "released hours aren't held, but can't become another regular's" {
  var ground = ann_at_the_station()
  ground.set_released(anns_morning.id, true)
  expect ground.held().is_empty()
  expect ground.add(block(2, bob, station, span(8, 11))) fails Clash { .. }
  ground.remove(anns_morning.id)
  ground.add(block(2, bob, station, span(8, 11)))
}

test "pitches can't be marked too close while regulars hold both at once" {
  var ground = ann_at_the_station()
  ground.add(block(2, bob, market, span(10, 12)))
  expect ground.set_neighbours(market, [station]) fails Clash { .. }
  expect ground.close == [(station, steps)]
}

test "closeness can be taken off from either pitch" {
  var ground = ann_at_the_station()
  ground.set_neighbours(each(station, steps), [])
  expect ground.close.is_empty()
}
