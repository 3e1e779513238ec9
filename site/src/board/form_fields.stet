// The fields that the board's two forms share.
import ../desk
import ../rules/edits { Objection }
import ../rules/hours { Day, Hour, Span, clock, closing, opening }

pub view PitchField(edit pitch: Int) {
  <label>
    "Pitch"
    <select value={edit @pitch}>
      for choice in desk.office.pitches { <option value={Int(choice.id)}>{choice.name}</option> }
    </select>
  </label>
}

pub view HourField(label: Str, edit hour: Hour) {
  <label>
    {label}
    <select value={edit @hour}>
      for choice in opening..=closing { <option value={choice}>{clock(choice)}</option> }
    </select>
  </label>
}

pub fn checked_span(day: Day, from: Hour, to: Hour) -> Span {
  if to <= from {
    fail Objection { message: "The hours have to end after they start." }
  }

  Span { day, from, to }
}
