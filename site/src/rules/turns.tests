import ./hours { Day, Span }
import ./offices { ann, block, bob, cal, market, span, station, steps }

// The station is too close to its steps.
fn ground_with(regulars: [Block]) -> Ground {
  var ground = Ground()
  ground.set_neighbours(station, [steps])
  for regular in regulars { ground.add(regular) }
  ground
}

// Ann picks first, then Bob, then Cal, and a lower id is a higher rank. This returns each request's
// id, round and award, in the order that they were heard.
fn heard(requests: [Block], held: Block? = none) -> List<(Int, Int, Span?)> {
  asks = requests.map(request => Ask { request, pick: Int(request.vendor), rank: Int(request.id) })
  regulars: List<Block> = if held is some(regular) { [regular] } else { [] }
  decisions = settle(ground_with(regulars), asks, 2).decisions
  decisions.map(it => (Int(it.ask.request.id), it.round, it.award?.span))
}

fn morning(day: Day) -> Span { span(8, 11, day: day) }

expect heard([]).is_empty()

test "a request gives way to a regular, on the same pitch or one too close" {
  pitch = each(station, steps)
  regular = block(9, cal, station, span(8, 11))
  expect heard([block(1, ann, pitch, span(9, 13))], held: regular) == [(1, 1, span(11, 13))]
  expect heard([block(1, ann, pitch, span(9, 12))], held: regular) == [(1, 1, none)]
}

test "two vendors who want the same three mornings take them in turn" {
  expect heard([
    block(4, bob, station, morning(:monday)),
    block(5, bob, station, morning(:tuesday)),
    block(6, bob, station, morning(:friday)),
    block(1, ann, station, morning(:monday)),
    block(2, ann, station, morning(:tuesday)),
    block(3, ann, station, morning(:friday)),
  ])
    == [
      (1, 1, morning(:monday)),
      (4, 1, none),
      (5, 1, morning(:tuesday)),
      (2, 2, none),
      (3, 2, morning(:friday)),
      (6, 2, none),
    ]
}

test "a block that nobody else wants doesn't use up a turn" {
  expect heard([
    block(1, ann, market, morning(:friday)),
    block(2, ann, station, morning(:monday)),
    block(3, bob, steps, morning(:monday)),
  ]) == [(1, 1, morning(:friday)), (2, 1, morning(:monday)), (3, 1, none)]
}

test "a vendor isn't put in two places at once" {
  requests = [block(1, ann, station, span(8, 11)), block(2, ann, market, span(8, 14))]
  expect heard(requests) == [(1, 1, span(8, 11)), (2, 1, span(11, 14))]
}

test "each useful stretch that the regulars leave makes a rival, and a scrap doesn't" {
  // They're on the request's pitch, on one too close, or its own vendor's.
  (vendor, pitch) = each((cal, station), (cal, steps), (bob, market))
  held = [block(8, vendor, pitch, span(9, 10)), block(9, vendor, pitch, span(11, 13))]
  request = block(1, bob, station, span(7, 17))
  contested = List.filled_by(12, at => 7 + at).filter(hour => {
    is_rival(ground_with(held), 2, request, block(2, ann, steps, span(hour, hour + 1)))
  })

  expect contested == [7, 8, 13, 14, 15, 16]
}
