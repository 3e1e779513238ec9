// Reads an office that was saved in the browser or in a file. Either could have been changed by
// hand.
import json
import ./office { Office }

pub fn write(entered: Office) -> Text { json.encode(entered) }

pub fn parse(text: Str) -> Office? {
  entered = try json.try_decode<Office>(text)
  if has_sound_ids(entered) { entered } else { none }
}

// No id is used twice or could be given out again, and each block's vendor and pitch exist.
fn has_sound_ids(entered: Office) -> Bool {
  blocks = entered.blocks()
  ids = entered.vendors.map(it => Int(it.id))
    + entered.pitches.map(it => Int(it.id))
    + blocks.map(it => Int(it.id))
  Set.of(ids).size == ids.size
    and ids.all(id => id < entered.next_id)
    and blocks.all(
      it => entered.vendor(it.vendor) is not none and entered.pitch(it.pitch) is not none
    )
}
