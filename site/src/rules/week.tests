import sim
import ./backup
import ./blocks { BlockId }
import ./calendar
import ./edits
import ./explain
import ./fates
import ./going_away
import ./ground { Explanation }
import ./hours { Length, Span }
import ./issuing
import ./model { go_round_the_room }
import ./offices { ann, block, bob, cal, first_monday, market, small_office, span, station, steps }
import ./roster
import ./standing { PastWeek }

test "a regular's hours are given away once they're released, and not before" {
  var entered = small_office()
  regular = block(10, bob, station, span(8, 11))
  request = block(11, ann, station, span(8, 11))
  entered.ground.add(regular)
  entered.requests.push(request)
  expect settle(entered).awards == [regular]
  entered.ground.set_released(regular.id, true)
  expect settle(entered).awards == [request]
}

test "a share counts regular hours, and an hour is missed only if it has no pitch at all" {
  var entered = small_office()
  entered.pitches[0].busy = Set.of([(Day.monday, 8), (:monday, 9), (:tuesday, 10)])
  entered.ground.add(block(10, bob, station, span(8, 12)))
  entered.requests = [
    block(11, ann, station, span(8, 12)),
    block(12, ann, steps, span(8, 12)),
    block(13, ann, market, span(8, 9)),
  ]
  awards = settle(entered).awards
  expect share_of(bob, entered, awards) == Share { vendor: bob, hours: 4, busy: 2, missed: 0 }
  expect share_of(ann, entered, awards) == Share { vendor: ann, hours: 1, busy: 0, missed: 3 }
}

type OneOfThree = Int where 0 <= it < 3
data Drawn { vendor: OneOfThree, pitch: OneOfThree, start: Length, length: Length }

fn Drawn.to_block(self, id: Int, day: Day = :monday) -> Block {
  from = opening + @start - 1
  block(
    id,
    [ann, bob, cal][@vendor],
    [station, steps, market][@pitch],
    span(from, min(closing, from + (@length + 1) / 2), day: day),
  )
}

test "the board is what going round the room would give" (
  regulars: [Drawn; 2],
  requests: List<Drawn>,
  useful: OneOfThree,
) {
  var entered = small_office()
  entered.useful_length = useful + 1
  for at, drawn in regulars {
    entered.ground.add(drawn.to_block(10 + at)) catch _ { continue }
  }

  for at, drawn in requests { entered.requests.push(drawn.to_block(20 + at)) }
  expect settle(entered).awards == go_round_the_room(entered).board
}

// There are three days and three sizes of total, so that blocks still meet and vendors still tie.
data Dated { drawn: Drawn, day: OneOfThree }
data Fared { busy: OneOfThree, missed: OneOfThree }
type Mark = far | close | close_backward
type PastWeeks = List<[Fared?; 3]> where it.size <= 6

data Town {
  marks: [Mark; 3],
  busy: [Dated; 6],
  regulars: [(Dated, Bool); 5],
  requests: [Dated?; 16],
  past: PastWeeks,
  useful: OneOfThree,
  away: OneOfThree?,
}

fn Dated.to_block(self, id: Int) -> Block {
  @drawn.to_block(id, day: [Day.monday, :tuesday, :sunday][@day])
}

fn Town.to_office(self) -> Office {
  var entered = Office { ..small_office(), useful_length: @useful + 1, next_id: 40 }
  for at, (a, b) in [(station, steps), (steps, market), (station, market)] {
    (pitch, other) = if @marks[at] == :close_backward { (b, a) } else { (a, b) }
    kept = entered.neighbours(pitch).map(it => it.id).filter(id => id != other)
    entered.ground.set_neighbours(pitch, if @marks[at] == :far { kept } else { kept + [other] })
  }

  for drawn in @busy.map(it => it.to_block(0)) {
    edits.set_busy(edit entered, drawn.pitch, drawn.span, true)
  }

  for at, (dated, is_released) in @regulars {
    regular = dated.to_block(10 + at)
    entered.ground.add(regular) catch _ { continue }
    entered.ground.set_released(regular.id, is_released)
  }

  for at, slot in @requests {
    if slot is some(dated) { entered.requests.push(dated.to_block(20 + at)) }
  }

  for at, rows in @past { entered.history.push(past_week(rows, @past.size - at)) }
  if @away is some(at) { going_away.go_away(edit entered, entered.vendors[at].id) }
  entered
}

fn past_week(rows: [Fared?], weeks_ago: Int) -> PastWeek {
  var shares = List<Share>()
  for at, vendor in [ann, bob, cal] {
    if rows[at] is some(row) {
      shares.push(Share { vendor, hours: 4, busy: row.busy, missed: row.missed })
    }
  }

  monday = first_monday.plus_days(-7 * weeks_ago) else panic("it's only a few weeks back")
  PastWeek { monday, shares }
}

test "week after week, the order, the turns, the board and the record match the model" (
  town: Town,
) {
  var entered = town.to_office()
  for _ in 0..3 {
    (settled, meeting) = (settle(entered), go_round_the_room(entered))
    expect pick_order(entered).map(it => it.vendor) == model.line_up(entered)
    expect settled.decisions.map(it => (it.round, it.ask.request)) == meeting.heard
    expect settled.awards == meeting.board

    shares = model.shares(entered, meeting.board)
    calendar.close_week(edit entered, true)
    expect entered.history.last()?.shares == shares
    expect backup.parse_file(backup.write(entered)) == entered
  }
}

test "adding or removing a request that regular hours alone would refuse changes nobody's hours" (
  town: Town,
) {
  entered = town.to_office()
  awards = settle(entered).awards
  hopeful = entered.requests.filter(it => not model.is_hopeless(it, entered))
  expect settle(Office { ..entered, requests: hopeful }).awards == awards

  for request in around_the_regulars(entered).filter(it => model.is_hopeless(it, entered)) {
    var with_it = copy entered
    with_it.requests.insert(Sim.below(entered.requests.size + 1), request)
    expect settle(with_it).awards == awards
  }
}

// Returns a request by each vendor, for each pitch, over each regular's hours and the hour after.
fn around_the_regulars(entered: Office) -> List<Block> {
  var found = List<Block>()
  for regular in entered.ground.regulars {
    hours = Span { ..regular.block.span, to: min(closing, regular.block.span.to + 1) }
    for vendor in entered.vendors {
      for pitch in entered.pitches { found.push(block(39, vendor.id, pitch.id, hours)) }
    }
  }

  found
}

test "the reasons name just the real rivals, and say that nobody else wanted hours only if so" (
  town: Town,
) {
  entered = town.to_office()
  heard = settle(entered).decisions
  for decision in heard {
    award = decision.award else continue
    verdict =
      explain.reasons(decision, heard, entered).last() else panic("there's always a verdict")
    rivals = model.rivals(award, entered).map(it => it.vendor)
    for vendor in entered.vendors {
      expect verdict.contains(vendor.name) == rivals.has(vendor.id)
    }

    expect verdict.contains("Nobody else wanted") != model.was_asked_for_by_another(award, entered)
  }
}

// What can happen once the cards are issued. A number picks one of the blocks that there are.
type LateEdit =
  | ask(Dated)
  | withdraw(u8)
  | move_request(u8, Dated)
  | add_regular(Dated)
  | move_regular(u8, Dated)
  | toggle_release(u8)
  | mark_close(OneOfThree, OneOfThree)
  | set_useful(OneOfThree)
  | hand_back(u8)
  | cancel_hand_back(u8)
  | go_away(OneOfThree)
  | come_back(u8)
  | issue_again
  | settle_afresh

fn one_of<T: Copy>(items: [T], number: u8) -> T? { items.get(Int(number) % max(items.size, 1)) }

fn LateEdit.apply(self, edit entered: Office) {
  match self {
    :ask(dated) => add_drawn(edit entered, :request, dated.to_block(0))
    :withdraw(at) => edits.remove_block(edit entered, one_of(entered.requests, at)?.id else return)
    :move_request(at, dated) => {
      move_to(edit entered, :request, one_of(entered.requests, at) else return, dated)
    }
    :add_regular(dated) => add_drawn(edit entered, :regular, dated.to_block(0))
    :move_regular(at, dated) => {
      move_to(edit entered, :regular, one_of(entered.ground.regulars, at)?.block else return, dated)
    }
    :toggle_release(at) => {
      regular = one_of(entered.ground.regulars, at) else return
      edits.set_released(edit entered, regular.block.id, not regular.is_released)
    }
    :mark_close(a, b) => {
      var details = roster.details_of(entered.pitches[a], entered)
      details.neighbours = if a == b { [] } else { [entered.pitches[b].id] }
      roster.save_pitch(edit entered, details)
    }
    :set_useful(length) => entered.useful_length = length + 1
    :hand_back(at) =>
      entered.ground.hand_back(one_of(entered.ground.fixed, at)?.block.id else return)
    :cancel_hand_back(at) => {
      entered.ground.cancel_hand_back(one_of(entered.ground.handed_back, at)?.id else return)
    }
    :go_away(at) => going_away.go_away(edit entered, entered.vendors[at].id)
    :come_back(at) =>
      going_away.come_back(edit entered, one_of(entered.ground.away.keys(), at) else return)
    :issue_again => issuing.issue_cards(edit entered)
    :settle_afresh => issuing.settle_afresh(edit entered)
  }
}

fn add_drawn(edit entered: Office, kind: edits.Kind, drawn: Block) {
  edits.add_block(edit entered, kind, drawn.vendor, drawn.pitch, drawn.span)
}

fn move_to(edit entered: Office, kind: edits.Kind, moved: Block, dated: Dated) {
  drawn = dated.to_block(0)
  edits.put_block(edit entered, kind, Block { ..moved, pitch: drawn.pitch, span: drawn.span })
}

test "whatever is edited after issuing, fixed blocks stand, and the rest matches the model" (
  town: Town,
  first_hand_back: u8,
  late_edits: [LateEdit; 8],
) {
  var entered = town.to_office()
  issuing.issue_cards(edit entered)
  expect settle(entered).awards == go_round_the_room(town.to_office()).board

  for late_edit in [LateEdit.hand_back(first_hand_back)] + late_edits[..] {
    before = copy entered
    late_edit.apply(edit entered) catch _ { entered = copy before }
    (settled, meeting) = (settle(entered), go_round_the_room(entered))
    expect settled.decisions.map(it => (it.round, it.ask.request)) == meeting.heard
    expect settled.awards == meeting.board
    expect backup.parse_file(backup.write(entered)) == entered

    if late_edit is :issue_again { expect settled.awards == settle(before).awards }
    for fixed in before.ground.fixed {
      is_kept =
        late_edit is not :settle_afresh and entered.requests.any(it => it.id == fixed.block.id)
      expect entered.ground.fixed.has(fixed)
        == (is_kept and not entered.ground.handed_back.has(fixed.block))
    }
  }

  shares = model.shares(entered, go_round_the_room(entered).board)
  calendar.close_week(edit entered, true)
  expect entered.history.last()?.shares == shares
  expect not entered.is_issued() and entered.waiting() == entered.requests
}

// Does to the kept reasons what the owner's rule says, for a step from one office to the next.
fn follow_reasons(edit kept: Map<BlockId, Explanation>, step: LateEdit, was: Office, now: Office) {
  if step is :settle_afresh { kept.clear() }
  if step is :issue_again {
    heard = settle(was).decisions
    for decision in heard.filter(it => it.award is not none or not kept.has(it.ask.request.id)) {
      reasons = explain.reasons(decision, heard, was)
      kept[decision.ask.request.id] = Explanation { round: decision.round, reasons }
    }
  }

  for request in was.requests {
    if not now.requests.has(request) or now.ground.handed_back.any(it => it.id == request.id) {
      kept.swap_remove(request.id)
    }
  }
}

fn expect_reasons(entered: Office, kept: Map<BlockId, Explanation>) {
  for request in entered.requests { expect entered.when_issued(request) == kept.get(request.id) }
  expect entered.kept_reasons.all((request, _) => entered.requests.has(request))
}

test "whatever is edited after issuing, each answer's reasons are kept for just as long as is right" (
  town: Town,
  late_edits: [LateEdit; 8],
  who: OneOfThree,
  is_closed: Bool,
) {
  var entered = town.to_office(), kept = Map<BlockId, Explanation>()
  for step in [LateEdit.issue_again] + late_edits[..] {
    before = copy entered
    step.apply(edit entered) catch _ { entered = copy before }
    follow_reasons(edit kept, step, before, entered)
    expect_reasons(entered, kept)
  }

  roster.remove_vendor(edit entered, entered.vendors[who].id)
  expect_reasons(entered, kept)
  roster.remove_pitch(edit entered, entered.pitches[who].id)
  calendar.go_to_week(edit entered, entered.monday)
  expect_reasons(entered, kept)

  if is_closed {
    calendar.close_week(edit entered, true)
  } else {
    calendar.go_to_week(edit entered, entered.monday.plus_days(7) else panic("it's only 2027"))
  }

  expect_reasons(entered, Map())
}

test "being away gives everyone else the week that clearing the vendor's blocks would" (
  town: Town,
  who: OneOfThree,
) {
  before = Town { ..town, away: none }.to_office()
  vendor = before.vendors[who].id
  var entered = copy before, cleared = copy before
  going_away.go_away(edit entered, vendor)
  for theirs in before.blocks().filter(it => it.vendor == vendor) {
    edits.remove_block(edit cleared, theirs.id)
  }

  expect settle(entered) == settle(cleared)
  going_away.come_back(edit entered, vendor)
  expect entered == before
}

test "whatever is edited after issuing, each request has just one fate, and it's the true one" (
  town: Town,
  late_edits: [LateEdit; 8],
) {
  var entered = town.to_office()
  for late_edit in [LateEdit.issue_again] + late_edits[..] {
    before = copy entered
    late_edit.apply(edit entered) catch _ { entered = copy before }
    found = fates.all(entered, settle(entered).decisions)
    expect found.map(it => it.request).sorted_by(it => Int(it.id))
      == entered.requests.sorted_by(it => Int(it.id))
    for fate in found {
      expect (fate.state is :heard(_)) == entered.waiting().has(fate.request)
      expect (fate.state is :away(_)) == entered.ground.away.has(fate.request.vendor)
      expect (fate.state is :fixed(_))
        == entered.ground.fixed.any(it => it.block.id == fate.request.id)
    }
  }
}
