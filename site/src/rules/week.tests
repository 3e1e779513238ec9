import sim
import ./backup
import ./calendar
import ./hours { Span }
import ./model { go_round_the_room }
import ./offices { ann, block, bob, market, small_office, span, station, steps }
import ./towns { Drawn, OneOfThree, Town }

test "a regular's hours are given away once they're released, and not before" {
  var entered = small_office()
  regular = block(10, bob, station, span(8, 11))
  request = block(11, ann, station, span(8, 11))
  entered.ground.add(regular)
  entered.requests.push(request)
  expect settle(entered).awards == [regular]
  entered.ground.set_released(regular.id, true)
  expect settle(entered).awards == [request]
}

test "a share counts regular hours, and an hour is missed only if it has no pitch at all" {
  var entered = small_office()
  entered.pitches[0].busy = Set.of([(Day.monday, 8), (:monday, 9), (:tuesday, 10)])
  entered.ground.add(block(10, bob, station, span(8, 12)))
  entered.requests = [
    block(11, ann, station, span(8, 12)),
    block(12, ann, steps, span(8, 12)),
    block(13, ann, market, span(8, 9)),
  ]
  awards = settle(entered).awards
  expect share_of(bob, entered, awards) == Share { vendor: bob, hours: 4, busy: 2, missed: 0 }
  expect share_of(ann, entered, awards) == Share { vendor: ann, hours: 1, busy: 0, missed: 3 }
}

test "the board is what going round the room would give" (
  regulars: [Drawn; 2],
  requests: List<Drawn>,
  useful: OneOfThree,
) {
  var entered = small_office()
  entered.useful_length = useful + 1
  for at, drawn in regulars {
    entered.ground.add(drawn.to_block(10 + at)) catch _ { continue }
  }

  for at, drawn in requests { entered.requests.push(drawn.to_block(20 + at)) }
  expect settle(entered).awards == go_round_the_room(entered).board
}

test "week after week, the order, the turns, the board and the record match the model" (
  town: Town,
) {
  var entered = town.to_office()
  for _ in 0..3 {
    (settled, meeting) = (settle(entered), go_round_the_room(entered))
    expect pick_order(entered).map(it => it.vendor) == model.line_up(entered)
    expect settled.decisions.map(it => (it.round, it.ask.request)) == meeting.heard
    expect settled.awards == meeting.board

    shares = model.shares(entered, meeting.board)
    calendar.close_week(edit entered, true)
    expect entered.history.last()?.shares == shares
    expect backup.parse_file(backup.write(entered)) == entered
  }
}

test "adding or removing a request that regular hours alone would refuse changes nobody's hours" (
  town: Town,
) {
  entered = town.to_office()
  awards = settle(entered).awards
  hopeful = entered.requests.filter(it => not model.is_hopeless(it, entered))
  expect settle(Office { ..entered, requests: hopeful }).awards == awards

  for request in around_the_regulars(entered).filter(it => model.is_hopeless(it, entered)) {
    var with_it = copy entered
    with_it.requests.insert(Sim.below(entered.requests.size + 1), request)
    expect settle(with_it).awards == awards
  }
}

// Returns a request by each vendor, for each pitch, over each regular's hours and the hour after.
fn around_the_regulars(entered: Office) -> List<Block> {
  var found = List<Block>()
  for regular in entered.ground.regulars {
    hours = Span { ..regular.block.span, to: min(closing, regular.block.span.to + 1) }
    for vendor in entered.vendors {
      for pitch in entered.pitches { found.push(block(39, vendor.id, pitch.id, hours)) }
    }
  }

  found
}
