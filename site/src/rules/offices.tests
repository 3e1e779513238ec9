// The people, places and offices that the tests start from. What staff do with them on the page is
// in staff.tests, and generated offices are in towns.tests.
import time { Date }
import ./blocks { Block, BlockId, PitchId, VendorId }
import ./calendar
import ./edits { add_block, set_busy }
import ./hours { Day, Hour, Span }
import ./issuing
import ./office { Office, Pitch, Vendor }

pub const ann = VendorId(1)
pub const bob = VendorId(2)
pub const cal = VendorId(3)

pub const station = PitchId(4)
pub const steps = PitchId(5)
pub const market = PitchId(6)
pub const library = PitchId(7)

pub const first_monday = Date { year: 2027, month: 1, day: 4 }

pub fn date(day: Int) -> Date { Date { year: 2027, month: 3, day } }

pub fn span(from: Hour, to: Hour, day: Day = :monday) -> Span { Span { day, from, to } }

pub const monday_morning = span(8, 11)
pub const tuesday_midday = span(10, 13, day: :tuesday)

pub fn block(id: Int, vendor: VendorId, pitch: PitchId, at: Span) -> Block {
  Block { id: BlockId(id), vendor, pitch, span: at }
}

// With no past weeks, the pick order is Ann, Bob, Cal.
fn office_with(monday: Date, pitches: [(PitchId, Str)]) -> Office {
  Office {
    monday,
    vendors: [
      Vendor { id: ann, name: "Ann" },
      Vendor { id: bob, name: "Bob" },
      Vendor { id: cal, name: "Cal" },
    ],
    pitches: pitches.map(((id, name)) => Pitch { id, name }),
    next_id: 10,
  }
}

// The offices from here are in the week of 4 January 2027, and their station is too close to its
// steps.

pub fn small_office() -> Office {
  var entered =
    office_with(first_monday, [(station, "Station"), (steps, "Steps"), (market, "Market")])
  entered.ground.set_neighbours(station, [steps])
  entered
}

// The station is busy on Monday from 8 to 10 and from 16 to 18, and Cal is its regular from 15
// to 19.
//   Round 1: Ann wins the station from 8 to 11. Bob is refused the steps, which are too close, and
//            wins the market on Tuesday from 9 to 12.
//   Round 2: Ann's request for the market from 10 to 15 is trimmed to start at 12.
pub fn small_week() -> Office {
  var entered = small_office()
  set_busy(edit entered, station, span(8, 10), true)
  set_busy(edit entered, station, span(16, 18), true)
  add_block(edit entered, :regular, cal, station, span(15, 19))
  add_block(edit entered, :request, ann, station, span(8, 11))
  add_block(edit entered, :request, ann, market, span(10, 15, day: :tuesday))
  add_block(edit entered, :request, bob, steps, span(9, 12))
  add_block(edit entered, :request, bob, market, span(9, 12, day: :tuesday))
  entered
}

// The same, with two more regulars on Monday: Bob, who has released his hours, and Ann.
pub fn week_with_regulars() -> Office {
  var entered = small_week()
  add_block(edit entered, :regular, bob, market, span(7, 9))
  add_block(edit entered, :regular, ann, market, span(12, 14))
  entered.ground.set_released(entered.ground.regulars[1].block.id, true)
  entered
}

pub const anns_fixed = block(7, ann, station, span(8, 11))
pub const bobs_fixed = block(8, bob, market, span(10, 13))
pub const cals_released = block(9, cal, station, span(8, 10))

// Ann and Bob have fixed blocks, and Ann's is over hours that Cal has released.
pub fn with_two_fixed_blocks() -> Office {
  var entered = Office { ..small_office(), requests: [anns_fixed, bobs_fixed] }
  entered.ground.add(cals_released, is_released: true)
  issuing.issue_cards(edit entered)
  entered
}

// The offices from here start in the week of 8 March 2027, and no two of their pitches are too
// close.

fn march_office() -> Office {
  office_with(date(8), [(station, "Station"), (market, "Market"), (library, "Library")])
}

// The station is busy on Monday from 8 to 11.
pub fn with_requests(requests: [(VendorId, PitchId, Span)]) -> Office {
  var entered = march_office()
  set_busy(edit entered, station, span(8, 11), true)
  for (vendor, pitch, hours) in requests { add_block(edit entered, :request, vendor, pitch, hours) }
  entered
}

pub fn usual_entries() -> Office {
  with_requests([
    (ann, station, monday_morning),
    (bob, station, monday_morning),
    (bob, market, tuesday_midday),
    (cal, market, tuesday_midday),
    (cal, station, monday_morning),
  ])
}

// The usual entries are issued. Bob's market is fixed, and Ann has handed back the station, which
// Cal now has.
pub fn after_a_hand_back() -> Office {
  var entered = usual_entries()
  issuing.issue_cards(edit entered)
  issuing.hand_back(edit entered, entered.requests[0].id)
  entered
}

// Ann and Bob keep asking for the station's busy hours, on Monday from 8 to 11.
pub fn after_closing(weeks: Int) -> Office {
  var entered = with_requests([(ann, station, monday_morning), (bob, station, monday_morning)])
  for _ in 0..weeks { calendar.close_week(edit entered, true) }
  entered
}

// This is still in the week of 8 March, with a record of 1 March and two of 8 March.
pub fn with_a_doubled_record() -> Office {
  var entered = Office { ..after_closing(3), monday: date(8) }
  for at, day in [1, 8, 8] { entered.history[at].monday = date(day) }
  entered
}

// Ann asks for the station and then the market, and Bob for the same hours of the market. Cal asks
// for the station too, though he's the regular at the library on Monday from 8 to 11.
pub fn with_cal_elsewhere(anns_hours: Span, cals_hours: Span) -> Office {
  var entered = march_office()
  add_block(edit entered, :regular, cal, library, span(8, 11))
  add_block(edit entered, :request, ann, station, anns_hours)
  add_block(edit entered, :request, ann, market, tuesday_midday)
  add_block(edit entered, :request, bob, market, tuesday_midday)
  add_block(edit entered, :request, cal, station, cals_hours)
  entered
}

// These two read an office back.

pub fn recorded_days(entered: Office) -> List<Int> { entered.history.map(it => Int(it.monday.day)) }

pub fn regular_hours(entered: Office) -> List<Text> {
  entered.ground.regulars
    .map(it => {
      state = if it.is_released { "released" } else { "held" }
      "{entered.vendor_name(it.block.vendor)}, {entered.place_and_time(it.block)}, {state}"
    })
    .sorted()
}
