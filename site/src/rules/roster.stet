// Adds, changes and removes vendors and pitches.
import unicode
import ./blocks { Block, PitchId, VendorId, has_new_neighbours }
import ./edits { Objection, new_id, remove_blocks }
import ./ids
import ./issuing { drops_reasons }
import ./office { Office, Pitch, Vendor }

pub const colour_count = 12

// Names are all that tell two vendors or two pitches apart on a card, so they have to differ.
fn checked_name(typed: Str, taken: [Text]) -> Text {
  name = unicode.trim(typed)
  if name.is_empty() { fail Objection { message: "Please give a name." } }
  if taken.first_where(it => unicode.name_key(it) == unicode.name_key(name)) is some(twin) {
    fail Objection { message: "“{twin}” is already on the list." }
  }

  name
}

pub fn add_vendor(edit entered: Office, typed_name: Str) -> ignorable VendorId {
  spec was = old entered
  claim ids.stay_sound(was, entered)
  claim identical(was, Office { ..entered, vendors: was.vendors, next_id: was.next_id })
  claim if succeeds {
    entered.vendors.map(it => it.id) == was.vendors.map(it => it.id) + [result]
  }

  claim every at, vendor in was.vendors { entered.vendors.get(at) == vendor }

  name = checked_name(typed_name, entered.vendors.map(it => it.name))
  colours = List.filled_by(colour_count, colour => Int(colour))
  least_used = colours.min_by(colour => entered.vendors.count(it => it.colour == colour)) else 0
  id = VendorId(new_id(edit entered))
  entered.vendors.push(Vendor { id, name, colour: least_used })
  id
}

pub fn rename_vendor(edit entered: Office, id: VendorId, typed_name: Str) {
  spec was = old entered
  claim ids.stay_sound(was, entered)
  claim identical(was, Office { ..entered, vendors: was.vendors })
  claim entered.vendors.map(it => it.id) == was.vendors.map(it => it.id)
  claim every at, vendor in was.vendors {
    is_renamed = succeeds and was.vendors.find_where(it => it.id == id) == at
    entered.vendors[at].colour == vendor.colour
      and if is_renamed {
        entered.vendors[at].name == unicode.trim(typed_name)
      } else {
        entered.vendors[at].name == vendor.name
      }
  }

  name = checked_name(typed_name, entered.vendors.filter(it => it.id != id).map(it => it.name))
  if edit entered.vendors.first_where(it => it.id == id) is some(vendor) { vendor.name = name }
}

pub fn remove_vendor(edit entered: Office, id: VendorId) {
  // Everyone else keeps their place, their hours, their releases, their ranking and their past.
  spec was = old entered
  claim ids.stay_sound(was, entered)
  claim entered.vendors == was.vendors.filter(it => it.id != id)
  claim entered.ground.regulars == was.ground.regulars.filter(it => it.block.vendor != id)
  claim entered.ground.fixed == was.ground.fixed.filter(it => it.block.vendor != id)
  claim entered.ground.handed_back == was.ground.handed_back.filter(it => it.vendor != id)
  claim entered.requests == was.requests.filter(it => it.vendor != id)
  claim drops_reasons(was, entered, it => it.vendor == id)
  claim entered.history.size == was.history.size and every at, past in was.history {
    entered.history[at].shares == past.shares.filter(it => it.vendor != id)
      and entered.history[at].monday == past.monday
  }

  claim entered.issued_cards
    == was.issued_cards.map(it => it.filter(line => line.block.vendor != id))
  claim entered.ground.close == was.ground.close
  claim every vendor: VendorId {
    entered.ground.away.has(vendor) == (vendor != id and was.ground.away.has(vendor))
  }

  claim identical(was, Office {
    ..entered,
    vendors: was.vendors,
    ground: was.ground,
    requests: was.requests,
    history: was.history,
    issued_cards: was.issued_cards,
    kept_reasons: was.kept_reasons,
  })

  remove_blocks(edit entered, block => block.vendor == id)
  issuing.forget_card(edit entered, id)
  entered.ground.drop_tick(id)
  entered.vendors.retain(vendor => vendor.id != id)
  for edit past in entered.history { past.shares.retain(share => share.vendor != id) }
  proof ids.removing_a_vendor(was, entered, id)
}

// What the form for a pitch holds. A new pitch has no id.
pub data PitchDetails {
  id: PitchId? = none,
  name: Text = "",
  directions: Text = "",
  neighbours: List<PitchId> = [],
}

pub fn details_of(pitch: Pitch, entered: Office) -> PitchDetails {
  PitchDetails {
    id: pitch.id,
    name: pitch.name,
    directions: pitch.directions,
    neighbours: entered.neighbours(pitch.id).map(it => it.id),
  }
}

// Brings an open form up to date, after the pitch's saved neighbours went from `was` to `now`.
pub fn PitchDetails.follow_marks(edit self, was: [PitchId], now: [PitchId]) {
  claim every id: PitchId {
    @neighbours.has(id)
      == if was.has(id) == now.has(id) { (old @neighbours).has(id) } else { now.has(id) }
  }

  added = now.filter(id => not was.has(id) and not @neighbours.has(id))
  @neighbours = @neighbours.filter(id => now.has(id) or not was.has(id)) + added
}

pub fn save_pitch(edit entered: Office, details: PitchDetails) -> ignorable PitchId {
  spec was = old entered
  spec ticked = details.neighbours.filter(id => was.pitches.any(it => it.id == id))
  claim ids.stay_sound(was, entered)
  claim entered.ground.regulars == was.ground.regulars
  claim identical(entered.ground.away, was.ground.away)
  claim identical(was, Office {
    ..entered,
    pitches: was.pitches,
    ground: was.ground,
    next_id: was.next_id,
  })

  claim if fails {
    entered.ground.close == was.ground.close and identical(entered.pitches, was.pitches)
  } else {
    result == (details.id else PitchId(was.next_id))
      and has_new_neighbours(was.ground.close, entered.ground.close, result, ticked)
  }

  // The cards will say what was typed for this pitch, and what they said before for the others.
  claim if succeeds {
    entered.pitch(result) is some(it)
      and it.name == unicode.trim(details.name)
      and it.directions == unicode.trim(details.directions)
      and every at, pitch in was.pitches {
        pitch.id == result or (entered.pitches.get(at) is some(now) and identical(now, pitch))
      }
  }

  // No pitch loses its busy hours.
  claim every at, pitch in was.pitches {
    entered.pitches.get(at) is some(it) and it.id == pitch.id and identical(it.busy, pitch.busy)
  }

  // Another tab may have removed this pitch, or a neighbour, while the form was open.
  if details.id is some(known) and entered.pitch(known) is none {
    fail Objection { message: "This pitch has been removed." }
  }

  neighbours = details.neighbours.filter(it => entered.pitch(it) is not none)

  others = entered.pitches.filter(it => it.id != details.id)
  name = checked_name(details.name, others.map(it => it.name))
  directions = unicode.trim(details.directions)
  id = details.id else PitchId(new_id(edit entered))
  entered.ground.set_neighbours(id, neighbours) catch clash {
    (first, second) = (describe(clash.standing, entered), describe(clash.other, entered))
    are_regulars = entered.ground.fixed_for(clash.other.id) is none
    problem = if are_regulars {
      "Regulars hold both pitches at once"
    } else {
      "A fixed block would clash"
    }

    fail Objection { message: "{problem}: {first} and {second}. Change one of those first." }
  }

  if edit entered.pitches.first_where(it => it.id == id) is some(pitch) {
    pitch.name = name
    pitch.directions = directions
  } else {
    entered.pitches.push(Pitch { id, name, directions })
  }

  id
}

fn describe(block: Block, entered: Office) -> Text {
  "{entered.vendor_name(block.vendor)} ({entered.place_and_time(block)})"
}

pub fn remove_pitch(edit entered: Office, id: PitchId) {
  spec was = old entered
  claim ids.stay_sound(was, entered)
  claim never panics
  claim identical(entered.pitches, was.pitches.filter(it => it.id != id))
  claim entered.ground.regulars == was.ground.regulars.filter(it => it.block.pitch != id)
  claim entered.ground.fixed == was.ground.fixed.filter(it => it.block.pitch != id)
  claim entered.ground.handed_back == was.ground.handed_back.filter(it => it.pitch != id)
  claim entered.requests == was.requests.filter(it => it.pitch != id)
  claim drops_reasons(was, entered, it => it.pitch == id)
  claim has_new_neighbours(was.ground.close, entered.ground.close, id, [])
  claim identical(entered.ground.away, was.ground.away)
  claim identical(was, Office {
    ..entered,
    pitches: was.pitches,
    ground: was.ground,
    requests: was.requests,
    kept_reasons: was.kept_reasons,
  })

  remove_blocks(edit entered, block => block.pitch == id)
  prove entered.ground.has_room_for(id, [])
  entered.ground.set_neighbours(id, []) catch _ { panic("fewer close pairs can't cause a clash") }
  entered.pitches.retain(pitch => pitch.id != id)
  proof ids.removing_a_pitch(was, entered, id)
}
