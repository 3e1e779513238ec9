// The selling week: seven days of whole hours.
import json { Json }

pub const opening = 7
pub const closing = 19
pub const hours_a_day = closing - opening

pub table Day | label: Str  | short: Str {
  monday      | "Monday"    | "Mon"
  tuesday     | "Tuesday"   | "Tue"
  wednesday   | "Wednesday" | "Wed"
  thursday    | "Thursday"  | "Thu"
  friday      | "Friday"    | "Fri"
  saturday    | "Saturday"  | "Sat"
  sunday      | "Sunday"    | "Sun"
}

pub type Hour = Int where opening <= it <= closing
pub type Length = Int where 1 <= it <= hours_a_day

// An unbroken stretch of one day. It ends as `to` begins, so 9 to 11 and 11 to 13 don't overlap.
pub data Span is Json { day: Day, from: Hour, to: Hour } where from < to

pub fn Span.length(self) -> Length { @to - @from }

// Sorting by this puts spans in the order of the week.
pub fn Span.start(self) -> (Int, Int) { (Int(@day), @from) }

pub fn Span.has(self, day: Day, hour: Int) -> Bool { @day == day and @from <= hour < @to }

pub fn Span.overlaps(self, other: Span) -> Bool {
  @day == other.day and @from < other.to and other.from < @to
}

// Returns what's left of this span before and after the other.
pub fn Span.without(self, other: Span) -> List<Span> {
  if not @overlaps(other) { return [self] }

  var left = List<Span>()
  if @from < other.from { left.push(Span { ..self, to: other.from }) }
  if other.to < @to { left.push(Span { ..self, from: other.to }) }
  left
}

pub fn clock(hour: Int) -> Text { "{hour}:00" }

pub fn Span.times(self) -> Text { "{clock(@from)}–{clock(@to)}" }

pub fn Span.label(self) -> Text { "{@day.short} {@times()}" }
