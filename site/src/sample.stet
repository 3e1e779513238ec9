// A made-up town, so that the first visit has something to explore.
import time { Date }
import ./rules/blocks { PitchId }
import ./rules/calendar
import ./rules/edits { Kind }
import ./rules/fates { Outcome }
import ./rules/hours { Day, Hour, Span }
import ./rules/office { Office }
import ./rules/roster { PitchDetails }
import ./rules/week

table Who | full_name: Str {
  amara   | "Amara"
  bogdan  | "Bogdan"
  carol   | "Carol"
  dev     | "Dev"
  elena   | "Elena"
  frank   | "Frank"
  grace   | "Grace"
  hassan  | "Hassan"
}

table Spot | title: Str        | directions: Str {
  station  | "Central Station" | "Main doors, left of the clock"
  steps    | "Station Steps"   | "Foot of the steps, by the taxis"
  market   | "Market Cross"    | "Under the north arch"
  grocer   | "The Co-op"       | "Beside the trolley shelter"
  library  | "Library"         | "Clear of the ramp"
  bridge   | "Mill Bridge"     | "Town end, by the bench"
}

type Line = (Who, Spot, Day, Hour, Hour)

const weekdays: List<Day> = [:monday, :tuesday, :wednesday, :thursday, :friday]

const regulars: List<Line> = [
  (:frank, :station, :monday, 7, 10), (:frank, :station, :wednesday, 7, 10),
  (:frank, :station, :friday, 7, 10), (:carol, :grocer, :monday, 10, 14),
  (:carol, :grocer, :thursday, 10, 14), (:carol, :market, :saturday, 9, 12),
  (:grace, :library, :tuesday, 10, 15), (:grace, :bridge, :sunday, 10, 13),
]

const requests: List<Line> = [
  (:amara, :station, :monday, 15, 19), (:amara, :market, :saturday, 11, 16),
  (:amara, :market, :monday, 10, 14), (:amara, :steps, :thursday, 7, 11),
  (:bogdan, :market, :monday, 12, 17), (:bogdan, :station, :friday, 7, 11),
  (:bogdan, :station, :tuesday, 7, 11), (:bogdan, :bridge, :sunday, 11, 16),
  (:dev, :steps, :monday, 16, 19), (:dev, :station, :tuesday, 7, 10),
  (:dev, :bridge, :monday, 7, 11), (:dev, :market, :wednesday, 11, 15),
  (:elena, :market, :saturday, 12, 17), (:elena, :station, :monday, 8, 13),
  (:elena, :grocer, :friday, 14, 19), (:elena, :station, :thursday, 7, 10),
  (:grace, :market, :monday, 11, 14), (:grace, :library, :monday, 11, 15),
  (:grace, :station, :wednesday, 15, 19), (:hassan, :station, :friday, 15, 19),
  (:hassan, :grocer, :monday, 13, 19), (:hassan, :grocer, :saturday, 9, 14),
  (:hassan, :market, :thursday, 12, 17), (:frank, :station, :friday, 16, 19),
  (:carol, :market, :tuesday, 11, 14),
]

pub fn town(monday: Date) -> Office {
  build(monday) catch objection { panic("the sample breaks a rule: {objection.message}") }
}

// The three earlier weeks are really settled and closed, so that the history is a true one.
fn build(monday: Date) -> Office {
  var entered = Office { monday: monday.plus_days(-21) else monday, is_sample: true }
  for who in Who.all { roster.add_vendor(edit entered, who.full_name) }
  for spot in Spot.all {
    neighbours: List<PitchId> = if spot == :steps { [pitch_at(:station, entered)] } else { [] }
    roster.save_pitch(edit entered, PitchDetails {
      name: spot.title,
      directions: spot.directions,
      neighbours,
    })
  }

  mark_busy_hours(edit entered)
  add_lines(edit entered, :regular, regulars)
  for past_week in 0..3 {
    // Each earlier week lacks a different quarter of the requests.
    for at, line in requests {
      if at % 4 != past_week { add_lines(edit entered, :request, [line]) }
    }

    calendar.close_week(edit entered, false)
  }

  add_lines(edit entered, :request, requests)
  franks_friday = entered.ground.regulars[2].block.id
  edits.set_released(edit entered, franks_friday, true)
  entered
}

fn pitch_at(spot: Spot, entered: Office) -> PitchId { entered.pitches[Int(spot)].id }

fn add_lines(edit entered: Office, kind: Kind, lines: [Line]) {
  for (who, spot, day, from, to) in lines {
    (vendor, pitch) = (entered.vendors[Int(who)].id, pitch_at(spot, entered))
    edits.add_block(edit entered, kind, vendor, pitch, Span { day, from, to })
  }
}

fn mark_busy_hours(edit entered: Office) {
  for spot in [Spot.station, :steps] {
    mark_busy(edit entered, spot, weekdays, 7, 10)
    mark_busy(edit entered, spot, weekdays, 16, 19)
  }

  mark_busy(edit entered, :market, weekdays, 12, 14)
  mark_busy(edit entered, :market, [:saturday], 10, 16)
  mark_busy(edit entered, :grocer, weekdays, 17, 19)
  mark_busy(edit entered, :bridge, [:sunday], 11, 15)
}

fn mark_busy(edit entered: Office, spot: Spot, days: [Day], from: Hour, to: Hour) {
  pitch = pitch_at(spot, entered)
  for day in days {
    edits.set_busy(edit entered, pitch, Span { day, from, to }, true)
  }
}

test "the sample's Monday, which is the first thing seen, has every kind of outcome" {
  decisions = week.settle(town(Date { year: 2027, month: 1, day: 11 })).decisions
  mondays = decisions.filter(it => it.ask.request.span.day == :monday)
  outcomes = mondays.map(it => fates.outcome_of(it.ask.request, it.award))
  expect Outcome.all.all(outcome => outcomes.has(outcome))
}
