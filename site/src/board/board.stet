// The board, which shows every pitch for one day, or every day for one pitch.
import ../desk
import ../rules/hours { Day, closing, opening }
import ../rules/office { Pitch }
import ../rules/wording
import ./add_dialog { AddButton }
import ./chosen
import ./pens { PenPicker }
import ./replay { Replay, ReplayButton }
import ./sidebar { PickOrder, Ranking }
import ./track { Time, Track }
import ./week_strip { WeekStrip }

pub view Board() {
  <div class="board">
    <PickOrder/>
    <div class="days">
      <WeekStrip/>
      <Sheet/>
    </div>
    if chosen.vendor is some(vendor) { <Ranking key={vendor} vendor={vendor}/> }
  </div>
}

view Sheet() {
  <section class="sheet">
    <header>
      <h2>
        if chosen.pitch is some(pitch) {
          "{pitch.name}, all week"
        } else {
          "{chosen.day.label} {wording.date_of(chosen.day, desk.office.monday)}"
        }
      </h2>
      <div class="row"><PenPicker/><AddButton/><ReplayButton/></div>
      <p class="hint">
        "Drag across the hours to draw "
        <b>{pens.subject(chosen.vendor)}</b>
        ". Click a block to see why it went that way, or to change it."
      </p>
    </header>
    <Replay/>
    <div class="tracks">
      <div class="ruler" aria-hidden="true">
        for hour in opening..closing { <span><Time hour={hour}/></span> }
      </div>
      if chosen.pitch is some(pitch) {
        <WeekOfPitch pitch={pitch}/>
      } else {
        <PitchesOfDay day={chosen.day}/>
      }
    </div>
    <Legend/>
  </section>
}

view PitchesOfDay(day: Day) {
  for pitch in desk.office.pitches {
    neighbours = desk.office.neighbours(pitch.id).map(it => it.name)
    <div class="track-label">
      <button
        class="link"
        data-tip="See this pitch's whole week"
        on.click={chosen.show_pitch(pitch.id)}
      >
        {pitch.name}
      </button>
      if not neighbours.is_empty() { <small>"Too close to {wording.listed(neighbours)}"</small> }
    </div>
    <Track pitch={pitch.id} day={day}/>
  }
}

view WeekOfPitch(pitch: Pitch) {
  for day in Day.all {
    <div class="track-label">
      <button class="link" data-tip="See every pitch on this day" on.click={chosen.show_day(day)}>
        "{day.short} {wording.date_of(day, desk.office.monday)}"
      </button>
    </div>
    <Track pitch={pitch.id} day={day}/>
  }
}

view Legend() {
  <ul class="legend ink-1" aria-label="Key">
    <li><i class="key-regular"></i>"Regular"</li>
    if desk.office.is_issued() { <li><i class="key-fixed"></i>"Fixed"</li> }
    <li><i class="key-awarded"></i>"Awarded"</li>
    <li><i class="key-asked"></i>"Asked for"</li>
    <li><i class="busy"></i>"Busy hour"</li>
    <li><i class="shut"></i>"A pitch too close is in use"</li>
  </ul>
}
