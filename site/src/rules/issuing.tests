import ./backup
import ./blocks { Block, BlockId }
import ./calendar
import ./edits { Objection, add_block, put_block, set_released }
import ./model { go_round_the_room }
import ./offices {
  ann, anns_fixed, bobs_fixed, cal, cals_released, market, span, station, steps,
  with_two_fixed_blocks,
}
import ./roster { PitchDetails }
import ./towns { LateEdit, OneOfThree, Town }

test "regular hours can't be added where a fixed block would clash" {
  (vendor, pitch, note) =
    each((cal, station, ""), (ann, market, ""), (cal, steps, ", which is too close"))
  var entered = with_two_fixed_blocks()
  expect add_block(edit entered, :regular, vendor, pitch, span(10, 12)) fails Objection {
    message: "Ann has a fixed block at Station, Mon 8:00–11:00{note}.",
  }
}

test "released hours can be moved under a fixed block, and taken back only once they're clear" {
  var entered = with_two_fixed_blocks()
  put_block(edit entered, :regular, Block { ..cals_released, span: span(9, 12) })
  expect set_released(edit entered, cals_released.id, false) fails Objection { .. }
  put_block(edit entered, :regular, Block { ..cals_released, span: span(11, 13) })
  set_released(edit entered, cals_released.id, false)
  expect put_block(edit entered, :regular, cals_released) fails Objection { .. }
}

test "a fixed request can be saved as it is, but not changed" {
  var entered = with_two_fixed_blocks()
  put_block(edit entered, :request, anns_fixed)
  changed = each(Block { ..anns_fixed, pitch: steps }, Block { ..anns_fixed, span: span(8, 12) })
  expect put_block(edit entered, :request, changed) fails Objection {
    message: "Ann has a fixed block at Station, Mon 8:00–11:00, so this request can't be changed.",
  }

  expect entered == with_two_fixed_blocks()
}

test "a pitch can't be marked too close to a fixed block while its regular is there" {
  var entered = with_two_fixed_blocks()
  add_block(edit entered, :regular, cal, steps, span(12, 14))
  details = PitchDetails { id: steps, name: "Steps", neighbours: [market] }
  expect roster.save_pitch(edit entered, details) fails Objection {
    message: "A fixed block would clash: Cal (Steps, Mon 12:00–14:00) and Bob (Market, Mon 10:00–13:00). Change one of those first.",
  }

  set_released(edit entered, BlockId(10), true)
  roster.save_pitch(edit entered, details)
}

test "removing a request, its vendor or its pitch takes its fixed block or hand-back, and no other" {
  var entered = with_two_fixed_blocks()
  if each(true, false) { entered.ground.hand_back(anns_fixed.id) }
  match each(0, 1, 2) {
    0 => edits.remove_block(edit entered, anns_fixed.id)
    1 => roster.remove_vendor(edit entered, ann)
    else => roster.remove_pitch(edit entered, station)
  }

  expect entered.ground.fixed.map(it => it.block) == [bobs_fixed]
    and entered.ground.handed_back.is_empty()
}

test "a handed-back request can't be changed, and stays handed back if the week is settled afresh" {
  var entered = with_two_fixed_blocks()
  entered.ground.hand_back(anns_fixed.id)
  settle_afresh(edit entered)
  expect week.settle(entered).awards == [bobs_fixed]
  expect put_block(edit entered, :request, Block { ..anns_fixed, pitch: market }) fails Objection {
    message: "Ann has handed back Station, Mon 8:00–11:00, so this request can't be changed.",
  }
}

test "handing back a trimmed block excuses its own hours, and not the rest of its request" {
  var entered = with_two_fixed_blocks()
  add_block(edit entered, :request, cal, steps, span(9, 15))
  issue_cards(edit entered)
  entered.ground.hand_back(BlockId(10))
  expect entered.ground.handed_back.map(it => it.span) == [span(11, 15)]
  share = week.share_of(cal, entered, week.settle(entered).awards)
  expect (share.hours, share.missed) == (0, 2)
}

test "whatever is edited after issuing, fixed blocks stand, and the rest matches the model" (
  town: Town,
  first_hand_back: u8,
  late_edits: [LateEdit; 8],
) {
  var entered = town.to_office()
  issue_cards(edit entered)
  expect week.settle(entered).awards == go_round_the_room(town.to_office()).board

  for late_edit in [LateEdit.hand_back(first_hand_back)] + late_edits[..] {
    before = copy entered
    late_edit.attempt(edit entered)
    (settled, meeting) = (week.settle(entered), go_round_the_room(entered))
    expect settled.decisions.map(it => (it.round, it.ask.request)) == meeting.heard
    expect settled.awards == meeting.board
    expect backup.parse_file(backup.write(entered)) == entered

    if late_edit is :issue_again { expect settled.awards == week.settle(before).awards }
    for fixed in before.ground.fixed {
      is_kept =
        late_edit is not :settle_afresh and entered.requests.any(it => it.id == fixed.block.id)
      expect entered.ground.fixed.has(fixed)
        == (is_kept and not entered.ground.handed_back.has(fixed.block))
    }
  }

  shares = model.shares(entered, go_round_the_room(entered).board)
  calendar.close_week(edit entered, true)
  expect entered.history.last()?.shares == shares
  expect not entered.is_issued() and entered.waiting() == entered.requests
}

// Does to the kept reasons what the owner's rule says, for a step from one office to the next.
fn follow_reasons(edit kept: Map<BlockId, Explanation>, step: LateEdit, was: Office, now: Office) {
  if step is :settle_afresh { kept.clear() }
  if step is :issue_again {
    heard = week.settle(was).decisions
    for decision in heard.filter(it => it.award is not none or not kept.has(it.ask.request.id)) {
      reasons = explain.reasons(decision, heard, was)
      kept[decision.ask.request.id] = Explanation { round: decision.round, reasons }
    }
  }

  for request in was.requests {
    if not now.requests.has(request) or now.ground.handed_back.any(it => it.id == request.id) {
      kept.swap_remove(request.id)
    }
  }
}

fn expect_reasons(entered: Office, kept: Map<BlockId, Explanation>) {
  for request in entered.requests { expect entered.when_issued(request) == kept.get(request.id) }
  expect entered.kept_reasons.all((request, _) => entered.requests.has(request))
}

test "whatever is edited after issuing, each answer's reasons are kept for just as long as is right" (
  town: Town,
  late_edits: [LateEdit; 8],
  who: OneOfThree,
  is_closed: Bool,
) {
  var entered = town.to_office(), kept = Map<BlockId, Explanation>()
  for step in [LateEdit.issue_again] + late_edits[..] {
    before = copy entered
    step.attempt(edit entered)
    follow_reasons(edit kept, step, before, entered)
    expect_reasons(entered, kept)
  }

  roster.remove_vendor(edit entered, entered.vendors[who].id)
  expect_reasons(entered, kept)
  roster.remove_pitch(edit entered, entered.pitches[who].id)
  calendar.go_to_week(edit entered, entered.monday)
  expect_reasons(entered, kept)

  if is_closed {
    calendar.close_week(edit entered, true)
  } else {
    calendar.go_to_week(edit entered, entered.monday.plus_days(7) else panic("it's only 2027"))
  }

  expect_reasons(entered, Map())
}
