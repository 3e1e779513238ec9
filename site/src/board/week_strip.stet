// The whole week in miniature, with a button for each day.
import ../desk
import ../rules/hours { Day }
import ./chosen
import ./layout
import ./replay
import ./track { left_percent, width_percent }

pub view WeekStrip() {
  <div class="week-strip" role="group" aria-label="Days">
    for day in Day.all { <DayButton day={day}/> }
  </div>
}

view DayButton(day: Day) {
  refused = replay.pieces.count(it => it.look == :refused and it.block.span.day == day)

  <button
    class="plain day"
    aria-label={day.label}
    aria-pressed={chosen.pitch is none and chosen.day == day}
    on.click={chosen.show_day(day)}
  >
    <span class="heading">
      <b>{day.short}</b>
      if refused > 0 {
        <small class="refusals">"{refused}"<span class="word">" refused"</span></small>
      }
    </span>
    for pitch in desk.office.pitches {
      <span class="thread">
        for block in replay.worked.filter(it => layout.is_on_track(it, pitch.id, day)) {
          <i
            class="ink-{desk.office.colour_of(block.vendor)}"
            style.left="{left_percent(block.span)}%"
            style.width="{width_percent(block.span)}%"
          ></i>
        }
      </span>
    }
  </button>
}
