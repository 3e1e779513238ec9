import ./blocks { BlockId }
import ./calendar
import ./edits
import ./going_away
import ./ground { Fixed }
import ./hours { Day }
import ./issuing
import ./offices { ann, block, bob, small_office, span, station, steps }
import ./roster
import ./standing

fn used_office() -> Office {
  var entered = small_office()
  edits.add_block(edit entered, :regular, ann, station, span(8, 11))
  edits.add_block(edit entered, :regular, bob, steps, span(12, 14))
  edits.add_block(edit entered, :request, bob, station, span(15, 17))
  edits.set_busy(edit entered, station, span(8, 10), true)
  calendar.close_week(edit entered, true)
  entered.ground.set_released(entered.blocks()[0].id, true)
  entered
}

// Bob's request for the station from 15 to 17 is fixed, and Ann has released her hours there.
fn issued_office() -> Office {
  var entered = used_office()
  issuing.issue_cards(edit entered)
  entered
}

expect parse(write(used_office())) == used_office()
expect parse(each("", "[]", "\{}")) is none

test "a backup that breaks a rule isn't read" {
  (sound, damaged) = each(
    (`"from":12`, `"from":10`),    // Two regulars would be too close.
    (`"from":15`, `"from":17`),    // A request would be empty.
    (`"vendor":2`, `"vendor":9`),  // There's no such vendor.
    (`"id":12`, `"id":11`),
    (`"next_id":13`, `"next_id":12`),
  )
  expect parse(write(used_office()).replace(sound, damaged)) is none
}

expect parse_file(write(used_office())) == used_office()

test "whichever digit of a backup is mistyped, it's refused or else it makes a working office" {
  text = write(each(used_office(), issued_office()))
  at = each(0..text.size)
  if not text[at].is_digit() { return }

  for slip in ["", "0", "1", "2", "5", "9", "13", "-1", "922337203685477580"] {
    damaged = concat([text.bytes[..at], slip.bytes, text.bytes[at + 1..]]).utf8_lossy()
    if parse_file(damaged) is some(opened) { expect_to_work(opened) }
  }
}

fn expect_to_work(take entered: Office) {
  expect entered.monday.weekday() == 1
  for past in entered.history {
    expect past.shares.all(it => past.share_of(it.vendor) == it and it.busy <= it.hours)
  }

  for day in Day.all {
    edits.set_busy(edit entered, station, span(7, 19, day: day), false)
  }

  expect entered.pitches[0].busy.is_empty()

  for number in 0..5 {
    newcomer = roster.add_vendor(edit entered, "Newcomer {number}")
    expect standing.standing_of(newcomer, entered.history).weeks == 0
  }

  calendar.close_week(edit entered, true)
  expect parse_file(write(entered)) == entered
}

// Writes the issued office, with these fixed blocks in place of its own.
fn with_fixed(entered: Office, fixed: [Block]) -> Text {
  forged = fixed.map(block => Fixed { block, is_contested: false })
  field = `"fixed":`
  write(entered).replace(field + json.encode(entered.ground.fixed), field + json.encode(forged))
}

test "a save whose fixed blocks clash, or aren't part of their requests, isn't read" {
  var entered = issued_office()
  bobs = entered.requests[0]
  (late, early) = (block(13, ann, station, span(16, 18)), block(14, ann, station, span(13, 15)))
  entered.requests += [late, early]
  entered.next_id = 15
  expect parse(with_fixed(entered, [Block { ..bobs, span: span(15, 16) }, late])) is not none

  forged: List<Block> = each(
    [bobs, late],
    [early],  // Bob is the regular at the steps then.
    [Block { ..bobs, span: span(15, 18) }],
    [Block { ..bobs, span: span(14, 17) }],
    [Block { ..bobs, span: span(15, 17, day: :friday) }],
    [Block { ..bobs, pitch: steps }],
    [Block { ..bobs, vendor: ann }],
    [Block { ..bobs, id: BlockId(99) }],
    [Block { ..bobs, span: span(15, 16) }, Block { ..bobs, span: span(16, 17) }],
  )
  expect parse(with_fixed(entered, forged)) is none
}

expect parse(write(Office { ..issued_office(), issued_cards: none })) is none

test "a removed vendor's card goes with them, and a backup with nobody's card is refused" {
  var entered = issued_office()
  roster.remove_vendor(edit entered, bob)
  expect parse_file(write(entered)) == entered
  expect parse_file(write(Office { ..entered, issued_cards: issued_office().issued_cards })) is none
}

test "a backup is refused if it has a refusal's reasons without its request, or without the issue" {
  var entered = used_office()
  edits.add_block(edit entered, :request, ann, steps, span(12, 14))
  issuing.issue_cards(edit entered)
  expect entered.kept_reasons.size == 1 and parse_file(write(entered)) == entered
  expect parse_file(write(Office { ..entered, requests: entered.requests[..1] })) is none
  entered.ground.clear_issued_blocks()
  expect parse_file(write(Office { ..entered, issued_cards: none })) is none
}

test "a save isn't read if a hand-back isn't part of its request, or is still fixed" {
  var entered = issued_office()
  bobs = entered.requests[0]
  entered.ground.hand_back(bobs.id)
  expect parse(write(entered)) == entered
  expect parse(with_fixed(entered, [bobs])) is none
  expect parse(write(Office { ..entered, requests: [Block { ..bobs, span: span(16, 18) }] }))
    is none
  expect parse(write(Office { ..entered, issued_cards: none })) is none
}

test "a save isn't read if a vendor who's away has a fixed block" {
  var entered = issued_office()
  going_away.go_away(edit entered, ann)
  expect parse_file(write(entered)) == entered
  expect parse(write(entered).replace(`"away":[[1,`, `"away":[[2,`)) is none
}

test "a removed vendor's tick goes with them, and a backup with nobody's tick is refused" {
  var entered = issued_office()
  going_away.go_away(edit entered, bob)
  roster.remove_vendor(edit entered, bob)
  expect parse_file(write(entered)) == entered
  entered.ground.go_away(bob)
  expect parse_file(write(entered)) is none
}

test "the kept reasons are saved under the name that earlier pages read" {
  expect write(issued_office()).contains(`"refusals":[]`)
}
