// The vendors, the pitches, the useful length and the date.
import icons { Icon }
import ../desk
import ../labels { Problem, VendorName }
import ../rules/hours { Day, Length, closing, opening }
import ../rules/office { Pitch, Vendor }
import ../rules/roster { PitchDetails }
import ../rules/wording
import ../set_week { WeekDate }
import ./setup_dialogs { PitchDialog, VendorDialog }

pub view Setup() {
  <div class="with-aside">
    <Pitches/>
    <aside><Vendors/><Trimming/><WeekDate/></aside>
  </div>
}

view Pitches() {
  var editing: PitchDetails? = none

  <section class="sheet">
    <div class="row">
      <h2 class="apart">"Pitches"</h2>
      <button on.click={@editing = PitchDetails {}}><Icon name={icons.plus}/>"Add a pitch"</button>
    </div>
    <p class="hint">
      "The small grids show each pitch's busy hours, which are drawn on the board."
    </p>
    if desk.office.pitches.is_empty() {
      <p class="empty">"Add the spots where vendors may sell."</p>
    }
    <ul class="pitches">
      for pitch in desk.office.pitches {
        neighbours = desk.office.neighbours(pitch.id)
        details = roster.details_of(pitch, desk.office)
        <li>
          <BusyGrid pitch={pitch}/>
          <div class="about">
            <b>{pitch.name}</b>
            <span class="hint">{pitch.directions}</span>
            <span class="row">
              <span class="badge" class.warning={pitch.busy.size > 0}>
                {pitch.busy.size.with_noun("busy hour", "busy hours")}
              </span>
              if not neighbours.is_empty() {
                <span class="badge">
                  "Too close to {wording.listed(neighbours.map(it => it.name))}"
                </span>
              }
            </span>
          </div>
          <button class="ghost" aria-label="Edit pitch {pitch.name}" on.click={@editing = details}>
            "Edit"
          </button>
        </li>
      }
    </ul>
  </section>
  if @editing is some(details) {
    <PitchDialog key={details.id} details={details} on.close={@editing = none}/>
  }
}

view BusyGrid(pitch: Pitch) {
  <svg viewBox="0 0 12 7" aria-hidden="true">
    for day in Day.all {
      for hour in opening..closing {
        <rect
          x={hour - opening}
          y={Int(day)}
          width="0.85"
          height="0.85"
          class.lit={pitch.busy.has((day, hour))}
        />
      }
    }
  </svg>
}

view Vendors() {
  var name = ""
  var problem = ""
  var editing: Vendor? = none

  fn add() {
    desk.change(entered => { roster.add_vendor(edit entered, @name) })
    (@name, @problem) = ("", "")
  }

  <section class="sheet">
    <h2>"Vendors"</h2>
    <ul class="vendors">
      for vendor in desk.office.vendors {
        <li>
          <span class="apart"><VendorName vendor={vendor.id}/></span>
          <button
            class="ghost small"
            aria-label="Edit vendor {vendor.name}"
            on.click={@editing = vendor}
          >
            "Edit"
          </button>
        </li>
      }
    </ul>
    <form on.submit={add() catch objection { @problem = objection.message }}>
      <div class="field-and-button">
        <input
          aria-label="New vendor's name"
          placeholder="New vendor's name"
          value={edit @name}
          on.input={@problem = ""}
        />
        <button>"Add"</button>
      </div>
      <Problem message={@problem}/>
    </form>
  </section>
  if @editing is some(vendor) {
    <VendorDialog key={vendor.id} vendor={vendor} on.close={@editing = none}/>
  }
}

view Trimming() {
  fn set_length(length: Length) {
    desk.change_or_warn(entered => entered.useful_length = length)
  }

  <section class="sheet stack">
    <h2>"Trimming"</h2>
    <label>
      "Shortest useful block"
      <select value={desk.office.useful_length} on.change={set_length(value)}>
        for length in 1..=hours.hours_a_day {
          <option value={length}>{length.with_noun("hour", "hours")}</option>
        }
      </select>
    </label>
    <p class="hint">"A request that would be trimmed to less than this is refused."</p>
  </section>
}
