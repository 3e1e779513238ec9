// Offices in the week of 8 March 2027. With no past weeks, the pick order is Ann, Bob, Cal. No two
// pitches are too close.
import time { Date }
import ./rules/blocks { PitchId, VendorId }
import ./rules/calendar
import ./rules/edits { add_block }
import ./rules/helpers { ann, bob, market, span, station }
import ./rules/hours { Span }
import ./rules/office { Office, Pitch, Vendor }

pub const cal = VendorId(3)
pub const library = PitchId(7)

pub fn date(day: Int) -> Date { Date { year: 2027, month: 3, day } }

fn bare_office() -> Office {
  Office {
    monday: date(8),
    vendors: [
      Vendor { id: ann, name: "Ann" },
      Vendor { id: bob, name: "Bob" },
      Vendor { id: cal, name: "Cal" },
    ],
    pitches: [
      Pitch { id: station, name: "Station" },
      Pitch { id: market, name: "Market" },
      Pitch { id: library, name: "Library" },
    ],
    next_id: 10,
  }
}

// The station is busy on Monday from 8 to 11.
pub fn with_requests(requests: [(VendorId, PitchId, Span)]) -> Office {
  var entered = bare_office()
  edits.set_busy(edit entered, station, span(8, 11), true)
  for (vendor, pitch, hours) in requests { add_block(edit entered, :request, vendor, pitch, hours) }
  entered
}

pub fn usual_entries() -> Office {
  (monday, tuesday) = (span(8, 11), span(10, 13, day: :tuesday))
  with_requests([
    (ann, station, monday),
    (bob, station, monday),
    (bob, market, tuesday),
    (cal, market, tuesday),
    (cal, station, monday),
  ])
}

// Ann and Bob keep asking for the station's busy hours, on Monday from 8 to 11.
pub fn after_closing(weeks: Int) -> Office {
  var entered = bare_office()
  edits.set_busy(edit entered, station, span(8, 11), true)
  for vendor in [ann, bob] {
    add_block(edit entered, :request, vendor, station, span(8, 11))
  }

  for _ in 0..weeks { calendar.close_week(edit entered, true) }
  entered
}

// This is still in the week of 8 March, with a record of 1 March and two of 8 March.
pub fn with_a_doubled_record() -> Office {
  var entered = Office { ..after_closing(3), monday: date(8) }
  for at, day in [1, 8, 8] { entered.history[at].monday = date(day) }
  entered
}

pub fn recorded_days(entered: Office) -> List<Int> { entered.history.map(it => Int(it.monday.day)) }

// Ann asks for the station and then the market, and Bob for the same hours of the market. Cal asks
// for the station too, though he's the regular at the library on Monday from 8 to 11.
pub fn with_cal_elsewhere(anns_hours: Span, cals_hours: Span) -> Office {
  var entered = bare_office()
  add_block(edit entered, :regular, cal, library, span(8, 11))
  add_block(edit entered, :request, ann, station, anns_hours)
  add_block(edit entered, :request, ann, market, span(10, 13, day: :tuesday))
  add_block(edit entered, :request, bob, market, span(10, 13, day: :tuesday))
  add_block(edit entered, :request, cal, station, cals_hours)
  entered
}
