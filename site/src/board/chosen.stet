// What the person has chosen to look at on the board.
import ../desk
import ../rules/blocks { PitchId, VendorId }
import ../rules/hours { Day }

pub var day = Day.monday
var pitch_id: PitchId? = none
var vendor_id: VendorId? = none

// Whose hours are being drawn. Until someone is chosen, that's whoever picks first.
pub live vendor: VendorId? = if desk.office.vendors.any(it => it.id == @vendor_id) {
  @vendor_id
} else {
  desk.pick_order.first()?.vendor
}

// If there's a pitch here, the board shows its week in place of the day.
pub live pitch = desk.office.pitches.first_where(it => it.id == @pitch_id)

pub fn show_day(wanted: Day) {
  @day = wanted
  @pitch_id = none
}

pub fn show_pitch(id: PitchId) { @pitch_id = id }

pub fn choose_vendor(id: VendorId) { @vendor_id = id }

pub fn bring_into_view(id: PitchId, days: [Day]) {
  if @pitch is not none { return show_pitch(id) }
  if not days.has(@day) { show_day(days.first() else return) }
}
