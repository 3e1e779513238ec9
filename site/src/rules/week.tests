import ./blocks { PitchId }
import ./helpers { ann, block, bob, market, small_office, span, station, steps }
import ./hours { Length }

test "a regular's hours are given away once they're released, and not before" {
  var entered = small_office()
  regular = block(10, bob, station, span(8, 11))
  request = block(11, ann, station, span(8, 11))
  entered.ground.add(regular)
  entered.requests.push(request)
  expect settle(entered).awards == [regular]
  entered.ground.set_released(regular.id, true)
  expect settle(entered).awards == [request]
}

test "a share counts regular hours, and an hour is missed only if it has no pitch at all" {
  var entered = small_office()
  entered.pitches[0].busy = Set.of([(Day.monday, 8), (:monday, 9), (:tuesday, 10)])
  entered.ground.add(block(10, bob, station, span(8, 12)))
  entered.requests = [
    block(11, ann, station, span(8, 12)),
    block(12, ann, steps, span(8, 12)),
    block(13, ann, market, span(8, 9)),
  ]
  awards = settle(entered).awards
  expect share_of(bob, entered, awards) == Share { vendor: bob, hours: 4, busy: 2, missed: 0 }
  expect share_of(ann, entered, awards) == Share { vendor: ann, hours: 1, busy: 0, missed: 3 }
}

type OneOfThree = Int where 0 <= it < 3
data Drawn { vendor: OneOfThree, pitch: OneOfThree, start: Length, length: Length }

fn Drawn.to_block(self, id: Int) -> Block {
  from = opening + @start - 1
  block(
    id,
    [ann, bob, helpers.cat][@vendor],
    [station, steps, market][@pitch],
    span(from, min(closing, from + (@length + 1) / 2)),
  )
}

test "the board is what going round the room would give" (
  regulars: [Drawn; 2],
  requests: List<Drawn>,
  useful: OneOfThree,
) {
  var entered = small_office()
  entered.useful_length = useful + 1
  for at, drawn in regulars {
    entered.ground.add(drawn.to_block(10 + at)) catch _ { continue }
  }

  for at, drawn in requests { entered.requests.push(drawn.to_block(20 + at)) }
  expect settle(entered).awards == go_round_the_room(entered)
}

// A plain model, which takes real rounds and looks at one hour at a time.
fn go_round_the_room(entered: Office) -> List<Block> {
  var board = entered.ground.held()
  var lists = entered.vendors.map(vendor => entered.requests.filter(it => it.vendor == vendor.id))
  while lists.any(list => not list.is_empty()) {
    for edit list in lists {
      while not list.is_empty() {
        award = best_run(list.remove(0), board, entered.useful_length) else continue
        board.push(award)
        others = entered.requests.filter(it => it.vendor != award.vendor)
        if best_run(award, others, 1) != award { break }
      }
    }
  }

  board
}

fn best_run(request: Block, board: [Block], useful: Int) -> Block? {
  var best = (0, 0), start: Int = request.span.from
  for hour in request.span.from..request.span.to {
    on_now = board.filter(it => it.span.from <= hour < it.span.to)
    if on_now.any(it => it.vendor == request.vendor or corner(it.pitch) == corner(request.pitch)) {
      start = hour + 1
    } else if hour + 1 - start > best.1 - best.0 {
      best = (start, hour + 1)
    }
  }

  if best.1 - best.0 < min(useful, request.span.length()) { return none }
  Block { ..request, span: span(best.0, best.1) }
}

fn corner(pitch: PitchId) -> PitchId {
  if pitch == steps { station } else { pitch }
}
