import ./edits
import ./helpers { ann, bob, small_office, span, station, steps }

fn used_office() -> Office {
  var entered = small_office()
  edits.add_block(edit entered, :regular, ann, station, span(8, 11))
  edits.add_block(edit entered, :regular, bob, steps, span(12, 14))
  edits.add_block(edit entered, :request, bob, station, span(15, 17))
  edits.set_busy(edit entered, station, span(8, 10), true)
  edits.close_week(edit entered, true)
  entered.ground.set_released(entered.blocks()[0].id, true)
  entered
}

expect parse(write(used_office())) == used_office()
expect parse(each("", "[]", "\{}")) is none

test "a backup that breaks a rule isn't read" {
  (sound, damaged) = each(
    (`"from":12`, `"from":10`),    // Two regulars would be too close.
    (`"from":15`, `"from":17`),    // A request would be empty.
    (`"vendor":2`, `"vendor":9`),  // There's no such vendor.
    (`"id":12`, `"id":11`),
    (`"next_id":13`, `"next_id":12`),
  )
  expect parse(write(used_office()).replace(sound, damaged)) is none
}
