// Reads an office that was saved in the browser or in a file. Either could have been changed by
// hand.
import json
import ./ids { are_sound, distinct_means_once, uses }
import ./office { Office }

pub fn write(entered: Office) -> Text { json.encode(entered) }

pub fn parse(text: Str) -> Office? {
  claim if result is some(entered) { are_sound(entered) }

  entered = try json.try_decode<Office>(text)
  if has_sound_ids(entered) { entered } else { none }
}

pub fn parse_file(text: Str) -> Office? { parse(text) }

fn has_sound_ids(entered: Office) -> Bool {
  claim result == are_sound(entered)

  blocks = entered.blocks()
  ids = entered.vendors.map(it => Int(it.id))
    + entered.pitches.map(it => Int(it.id))
    + blocks.map(it => Int(it.id))
  prove every id: Int { ids.count(it => it == id) == uses(entered, id) }
  proof distinct_means_once(ids)
  prove every id in ids { uses(entered, id) > 0 }
  Set.of(ids).size == ids.size
    and ids.all(id => id < entered.next_id)
    and blocks.all(
      it => entered.vendor(it.vendor) is not none and entered.pitch(it.pitch) is not none
    )
}
