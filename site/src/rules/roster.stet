// Adds, changes and removes vendors and pitches.
import unicode
import ./blocks { Block, PitchId, VendorId }
import ./edits { Objection, new_id }
import ./office { Office, Pitch, Vendor }

pub const colour_count = 12

// Names are all that tell two vendors or two pitches apart on a card, so they have to differ.
fn checked_name(typed: Str, taken: [Text]) -> Text {
  name = unicode.trim(typed)
  if name.is_empty() { fail Objection { message: "Please give a name." } }
  if taken.first_where(it => unicode.name_key(it) == unicode.name_key(name)) is some(twin) {
    fail Objection { message: "“{twin}” is already on the list." }
  }

  name
}

pub fn add_vendor(edit entered: Office, typed_name: Str) -> ignorable VendorId {
  name = checked_name(typed_name, entered.vendors.map(it => it.name))
  colours = List.filled_by(colour_count, colour => Int(colour))
  least_used = colours.min_by(colour => entered.vendors.count(it => it.colour == colour)) else 0
  id = VendorId(new_id(edit entered))
  entered.vendors.push(Vendor { id, name, colour: least_used })
  id
}

pub fn rename_vendor(edit entered: Office, id: VendorId, typed_name: Str) {
  name = checked_name(typed_name, entered.vendors.filter(it => it.id != id).map(it => it.name))
  if edit entered.vendors.first_where(it => it.id == id) is some(vendor) { vendor.name = name }
}

pub fn remove_vendor(edit entered: Office, id: VendorId) {
  remove_blocks(edit entered, block => block.vendor == id)
  entered.vendors.retain(vendor => vendor.id != id)
  for edit past in entered.history { past.shares.retain(share => share.vendor != id) }
}

// What the form for a pitch holds. A new pitch has no id.
pub data PitchDetails {
  id: PitchId? = none,
  name: Text = "",
  directions: Text = "",
  neighbours: List<PitchId> = [],
}

pub fn save_pitch(edit entered: Office, details: PitchDetails) -> ignorable PitchId {
  // Another tab may have removed this pitch, or a neighbour, while the form was open.
  if details.id is some(known) and entered.pitch(known) is none {
    fail Objection { message: "This pitch has been removed." }
  }

  neighbours = details.neighbours.filter(it => entered.pitch(it) is not none)

  others = entered.pitches.filter(it => it.id != details.id)
  name = checked_name(details.name, others.map(it => it.name))
  directions = unicode.trim(details.directions)
  id = details.id else PitchId(new_id(edit entered))
  entered.ground.set_neighbours(id, neighbours) catch clash {
    (first, second) = (describe(clash.standing, entered), describe(clash.other, entered))
    fail Objection {
      message: "Regulars hold both pitches at once: {first} and {second}. Change one of those first.",
    }
  }

  if edit entered.pitches.first_where(it => it.id == id) is some(pitch) {
    pitch.name = name
    pitch.directions = directions
  } else {
    entered.pitches.push(Pitch { id, name, directions })
  }

  id
}

fn describe(block: Block, entered: Office) -> Text {
  "{entered.vendor_name(block.vendor)} ({entered.place_and_time(block)})"
}

pub fn remove_pitch(edit entered: Office, id: PitchId) {
  remove_blocks(edit entered, block => block.pitch == id)
  entered.ground.set_neighbours(id, []) catch _ { panic("fewer close pairs can't cause a clash") }
  entered.pitches.retain(pitch => pitch.id != id)
}

fn remove_blocks(edit entered: Office, should_go: fn(Block) -> Bool) {
  for block in entered.blocks().filter(should_go) { edits.remove_block(edit entered, block.id) }
}
