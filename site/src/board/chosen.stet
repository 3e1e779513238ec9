// What the person has chosen to look at on the board.
import ../desk
import ../rules/blocks { PitchId }
import ../rules/hours { Day }

pub var day = Day.monday
var pitch_id: PitchId? = none

// If there's a pitch here, the board shows its week in place of the day.
pub live pitch = desk.office.pitches.first_where(it => it.id == @pitch_id)

pub fn show_day(wanted: Day) {
  @day = wanted
  @pitch_id = none
}

pub fn show_pitch(id: PitchId) { @pitch_id = id }
