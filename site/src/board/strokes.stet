// A press on a track, which may turn into a drag across its hours.
import ../rules/hours { Day, Hour, Span, hours_a_day, opening }

// A hand that's only clicking may still move by this many pixels.
const tremble = 6.0

pub type Stroke {
  pub readonly pointer: Int,
  pub readonly is_drag: Bool = false,
  start_x: F64,
  first_hour: Int,
  last_hour: Int,
}

pub fn hour_at(x: F64, track_width: F64) -> Hour {
  opening + (x / track_width * F64(hours_a_day)).floor().to_int_clamped(0, hours_a_day - 1)
}

pub fn Stroke.new(pointer: Int, x: F64, track_width: F64) -> Stroke {
  hour = hour_at(x, track_width)
  Stroke { pointer, start_x: x, first_hour: hour, last_hour: hour }
}

pub fn Stroke.move_to(edit self, x: F64, track_width: F64) {
  if (x - @start_x).abs() > tremble { @is_drag = true }
  if @is_drag { @last_hour = hour_at(x, track_width) }
}

pub fn Stroke.span(self, day: Day) -> Span {
  Span { day, from: min(@first_hour, @last_hour), to: max(@first_hour, @last_hour) + 1 }
}

test "a stroke covers the hours that it touches, either way, and stops at the day's ends" {
  (x, times) = each(
    (301.0, "9:00–10:00"),
    (450.0, "9:00–12:00"),
    (-80.0, "7:00–10:00"),
    (5000.0, "9:00–19:00"),
  )
  var stroke = Stroke(1, 298.0, 1200.0)
  stroke.move_to(x, 1200.0)
  expect stroke.span(:monday).times() == times
}
