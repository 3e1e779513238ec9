// Reads an office that was saved in the browser or in a file. Either could have been changed by
// hand.
import json
import ./blocks { Block }
import ./hours { closing, hours_a_day, opening }
import ./ids { are_sound, distinct_means_once, is_issue_sound, uses }
import ./office { Office }
import ./standing { PastWeek }

pub fn write(entered: Office) -> Text { json.encode(entered) }

pub fn parse(text: Str) -> Office? {
  claim if result is some(entered) { are_sound(entered) and is_issue_sound(entered) }

  entered = try json.try_decode<Office>(text)
  if has_sound_ids(entered) and has_sound_issue(entered) { entered } else { none }
}

// A file is held to more than what's in the browser, since refusing one loses nobody's work.
pub fn parse_file(text: Str) -> Office? {
  claim if result is some(entered) { are_sound(entered) and is_issue_sound(entered) }

  entered = try parse(text)
  has_ids_to_spare = entered.next_id < Int.max_value() / 2
  is_possible = entered.monday.weekday() == 1
    and entered.pitches.all(pitch => pitch.busy.all(((_, hour)) => opening <= hour < closing))
    and entered.history.all(past => could_have_happened(past, entered))
    and (entered.issued_cards else []).all(it => entered.vendor(it.block.vendor) is not none)
    and entered.ground.away.all((vendor, _) => entered.vendor(vendor) is not none)
    and entered.kept_reasons.all(
      (request, _) => entered.is_issued() and entered.requests.has(request)
    )
  if has_ids_to_spare and is_possible { entered } else { none }
}

fn could_have_happened(past: PastWeek, entered: Office) -> Bool {
  Set.of(past.shares.map(it => it.vendor)).size == past.shares.size
    and past.shares.all(it => entered.vendor(it.vendor) is not none)
    and past.shares.all(it => it.busy <= it.hours and it.hours + it.missed <= 7 * hours_a_day)
}

fn has_sound_ids(entered: Office) -> Bool {
  claim result == are_sound(entered)

  blocks = entered.blocks()
  ids = entered.vendors.map(it => Int(it.id))
    + entered.pitches.map(it => Int(it.id))
    + blocks.map(it => Int(it.id))
  prove every id: Int { ids.count(it => it == id) == uses(entered, id) }
  proof distinct_means_once(ids)
  prove every id in ids { uses(entered, id) > 0 }
  Set.of(ids).size == ids.size
    and ids.all(id => id < entered.next_id)
    and blocks.all(
      it => entered.vendor(it.vendor) is not none and entered.pitch(it.pitch) is not none
    )
}

// Fixed blocks that clash are refused as the Ground is read.
fn has_sound_issue(entered: Office) -> Bool {
  claim result == is_issue_sound(entered)

  promised = entered.ground.fixed.map(it => it.block) + entered.ground.handed_back
  ids = promised.map(it => Int(it.id))
  proof distinct_means_once(ids)
  (entered.is_issued() or promised.is_empty())
    and Set.of(ids).size == ids.size
    and promised.all(block => entered.requests.any(request => is_cut_from(block, request)))
}

fn is_cut_from(block: Block, request: Block) -> Bool {
  Block { ..block, span: request.span } == request
    and block.span.day == request.span.day
    and request.span.from <= block.span.from
    and block.span.to <= request.span.to
}
