import ./model
import ./offices { ann, block, bob, cal, market, small_office, span, station, steps }
import ./towns { Town }
import ./week

// Explains the last request. Cal is the station's regular from 15:00.
fn explained(requests: [Block]) -> List<Text> {
  var entered = Office { ..small_office(), requests }
  entered.ground.add(block(9, cal, station, span(15, 19))) catch _ { panic("the ground was empty") }
  heard = week.settle(entered).decisions
  decision =
    heard.first_where(it => it.ask.request == requests.last()) else panic("it wasn't heard")
  reasons(decision, heard, entered)
}

expect explained([block(1, ann, station, span(16, 18))])
  == ["Cal has Station 15:00–19:00 as a regular.", "No part of it was left."]

expect explained([block(1, ann, steps, span(14, 18))]) == [
  "It's too close to Station 15:00–19:00, which Cal has as a regular.",
  "The longest stretch left was 14:00–15:00, short of the 2 hours that count as useful.",
]

expect explained([block(1, ann, station, span(8, 11)), block(2, bob, station, span(9, 16))]) == [
  "Ann has Station 8:00–11:00 by an earlier pick (1st, to Bob's 2nd).",
  "Cal has Station 15:00–19:00 as a regular.",
  "Trimmed to 11:00–15:00, the longest stretch left. Nobody else wanted those hours, so it didn't use up a turn.",
]

expect explained([block(1, ann, station, span(8, 11)), block(2, ann, market, span(8, 11))])
  == ["Ann already has Station 8:00–11:00.", "No part of it was left."]

expect explained([
  block(1, cal, steps, span(8, 9)),
  block(2, bob, station, span(8, 9)),
  block(3, ann, station, span(8, 9)),
]) == ["Given in full. It was contested by Bob and Cal, so it used up a turn."]

// Cal couldn't have had the market while he's at the station, so only Bob is named.
expect explained([
  block(1, cal, market, span(15, 18)),
  block(2, bob, market, span(15, 18)),
  block(3, ann, market, span(15, 18)),
]) == ["Given in full. It was contested by Bob, so it used up a turn."]

test "a request that lost by waiting for a later round says so" {
  expect explained([
    block(1, ann, station, span(8, 10)),
    block(2, bob, station, span(8, 10)),
    block(3, bob, market, span(12, 14)),
    block(4, ann, market, span(12, 14)),
  ])[0]
    == "Bob has Market 12:00–14:00 from round 1. This request waited for round 2, since Ann had won 1 contested block."
}

test "the reasons name just the real rivals, and say that nobody else wanted hours only if so" (
  town: Town,
) {
  entered = town.to_office()
  heard = week.settle(entered).decisions
  for decision in heard {
    award = decision.award else continue
    verdict = reasons(decision, heard, entered).last() else panic("there's always a verdict")
    rivals = model.rivals(award, entered).map(it => it.vendor)
    for vendor in entered.vendors {
      expect verdict.contains(vendor.name) == rivals.has(vendor.id)
    }

    expect verdict.contains("Nobody else wanted") != model.was_asked_for_by_another(award, entered)
  }
}
