// The board, which shows every pitch for one day.
import ../desk
import ../rules/explain
import ../rules/hours { Day, closing, opening }
import ../rules/office { Pitch }
import ../wording
import ./track { Track }

pub view Board() {
  day = Day.monday

  <section class="sheet" aria-label="Board">
    <h2>"{day.label} {wording.date_of(day, desk.office.monday)}"</h2>
    <div class="tracks">
      <div class="ruler" aria-hidden="true">
        for hour in opening..closing { <span>"{hour}"<span class="wide-only">":00"</span></span> }
      </div>
      for pitch in desk.office.pitches {
        <PitchLabel pitch={pitch}/>
        <Track pitch={pitch.id} day={day}/>
      }
    </div>
  </section>
}

view PitchLabel(pitch: Pitch) {
  neighbours = desk.office.neighbours(pitch.id).map(it => it.name)

  <div class="track-label">
    <b>{pitch.name}</b>
    if not neighbours.is_empty() { <small>"Too close to {explain.listed(neighbours)}"</small> }
  </div>
}
