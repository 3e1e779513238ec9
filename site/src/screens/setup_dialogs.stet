// The forms for one vendor and for one pitch.
import text_search
import widgets/combobox { MultiSelect, Option }
import widgets/dialog { Dialog }
import ../desk
import ../dialogs { CloseWhenGone, follow }
import ../labels { Problem }
import ../rules/blocks { PitchId }
import ../rules/office { Pitch, Vendor }
import ../rules/roster { PitchDetails }

pub view VendorDialog(vendor: Vendor, on.close) {
  var name: Text = vendor.name
  var problem = ""
  var last_seen: Text = vendor.name

  live saved_name: Text? = desk.office.vendor(vendor.id)?.name

  task follow_other_tabs {
    restart on @saved_name

    now = @saved_name else return
    follow(edit @name, @last_seen, now)
    @last_seen = now
  }

  fn save() {
    desk.change(entered => roster.rename_vendor(edit entered, vendor.id, @name))
    on.close()
  }

  fn remove() {
    desk.remove_vendor(vendor.id)
    on.close()
  }

  <CloseWhenGone is_gone={@saved_name is none} on.close={on.close()}/>
  <Dialog aria-label="Vendor" on.close={on.close()}>
    <form on.submit={save() catch objection { @problem = objection.message }}>
      <h2>"Edit a vendor"</h2>
      <label>"Name" <input value={edit @name}/></label>
      <p class="hint">
        "Removing a vendor also removes their regular hours, requests and past weeks."
      </p>
      <Problem message={@problem}/>
      <footer>
        <button type="button" class="ghost danger apart" on.click={remove()}>"Remove"</button>
        <button type="button" on.click={on.close()}>"Cancel"</button>
        <button class="primary">"Save"</button>
      </footer>
    </form>
  </Dialog>
}

pub view PitchDialog(details: PitchDetails, on.close) {
  var draft = details
  var problem = ""
  var last_seen = details

  live saved: PitchDetails? = if details.id is some(id) {
    desk.office.pitch(id).map(pitch => roster.details_of(pitch, desk.office))
  } else {
    details
  }

  task follow_other_tabs {
    restart on @saved

    now = @saved else return
    follow(edit @draft.name, @last_seen.name, now.name)
    follow(edit @draft.directions, @last_seen.directions, now.directions)

    // A mark belongs to two pitches, so each one is followed by itself.
    @draft.follow_marks(@last_seen.neighbours, now.neighbours)
    @last_seen = now
  }

  fn save() {
    desk.change(entered => { roster.save_pitch(edit entered, @draft) })
    on.close()
  }

  fn remove(id: PitchId) {
    desk.change_or_warn(entered => roster.remove_pitch(edit entered, id))
    on.close()
  }

  <CloseWhenGone is_gone={@saved is none} on.close={on.close()}/>
  <Dialog aria-label="Pitch" on.close={on.close()}>
    <form on.submit={save() catch objection { @problem = objection.message }}>
      <h2>
        if details.id is none { "A new pitch" } else { "Edit a pitch" }
      </h2>
      <label>"Name" <input value={edit @draft.name}/></label>
      <label>
        "Where to stand"
        <input placeholder="Printed on the pocket cards" value={edit @draft.directions}/>
      </label>
      <NeighboursField pitch={details.id} neighbours={edit @draft.neighbours}/>
      if details.id is not none {
        <p class="hint">"Removing a pitch also removes its regular hours and requests."</p>
      }
      <Problem message={@problem}/>
      <footer>
        if details.id is some(id) {
          <button type="button" class="ghost danger apart" on.click={remove(id)}>"Remove"</button>
        }
        <button type="button" on.click={on.close()}>"Cancel"</button>
        <button class="primary">"Save"</button>
      </footer>
    </form>
  </Dialog>
}

fn option_for(pitch: Pitch) -> Option { Option { value: "{Int(pitch.id)}", label: pitch.name } }

view NeighboursField(pitch: PitchId?, edit neighbours: List<PitchId>) {
  var typed = ""

  live others = desk.office.pitches.filter(it => it.id != pitch)

  <div class="stack" style.gap="6px">
    <label for="neighbours">"Too close to"</label>
    <MultiSelect
      id="neighbours"
      chosen={@others.filter(it => @neighbours.has(it.id)).map(option_for)}
      options={@others.filter(it => text_search.contains(it.name, @typed)).map(option_for)}
      no_options="No other pitch matches."
      on.search={@typed = value}
      on.change={@neighbours = @others.filter(it => value.has(option_for(it))).map(it => it.id)}
    />
  </div>
}
