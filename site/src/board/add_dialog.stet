// Draws hours without dragging, on one day or several.
import icons { Icon }
import widgets/dialog { Dialog }
import ../desk
import ../dialogs { CloseWhenGone }
import ../labels { Problem }
import ../rules/blocks { PitchId, VendorId }
import ../rules/edits { Objection }
import ../rules/hours { Day, Hour, Span, closing, opening }
import ./chosen
import ./form_fields { HourField, PitchField, checked_span }
import ./pens

// The form keeps the vendor that it was opened for, though another tab may change who's chosen.
var suggested: (VendorId, PitchId, Span)? = none

pub fn open(pitch: PitchId, day: Day, from: Hour) {
  vendor = chosen.vendor else panic("the board is only drawn when there's a vendor")
  @suggested =
    (vendor, pitch, Span { day, from, to: min(closing, from + desk.office.useful_length) })
}

pub view AddButton() {
  pitch = chosen.pitch?.id else desk.office.pitches.first()?.id else return

  <button on.click={open(pitch, chosen.day, opening)}><Icon name={icons.plus}/>"Add hours"</button>
}

pub view AddDialog() {
  (vendor, pitch, span) = @suggested else return

  <Dialog aria-label="New hours" on.close={@suggested = none}>
    <AddForm vendor={vendor} first_pitch={pitch} span={span}/>
  </Dialog>
}

view AddForm(vendor: VendorId, first_pitch: PitchId, span: Span) {
  var pitch = Int(first_pitch)
  var is_ticked = Day.all.map(day => day == span.day)
  var from: Hour = span.from
  var to: Hour = span.to
  var problem = ""

  live is_gone = desk.office.pitch(PitchId(@pitch)) is none
    or (pens.pen is :request | :regular and desk.office.vendor(vendor) is none)

  fn add() {
    days = Day.all.filter(day => @is_ticked[Int(day)])
    if days.is_empty() { fail Objection { message: "Tick at least one day." } }
    pens.draw(vendor, PitchId(@pitch), days.map(day => checked_span(day, @from, @to)))
    chosen.bring_into_view(PitchId(@pitch), days)
    @suggested = none
  }

  <CloseWhenGone is_gone={@is_gone} on.close={@suggested = none}/>
  <form on.submit={add() catch objection { @problem = objection.message }}>
    <h2>"Add {pens.subject(vendor)}"</h2>
    <PitchField pitch={edit @pitch}/>
    <fieldset class="row">
      <legend>"Days"</legend>
      for day in Day.all {
        <label><input type="checkbox" checked={edit @is_ticked[Int(day)]}/>{day.short}</label>
      }
    </fieldset>
    <div class="field-pairs">
      <HourField label="From" hour={edit @from}/>
      <HourField label="Until" hour={edit @to}/>
    </div>
    <Problem message={@problem}/>
    <footer>
      <button type="button" on.click={@suggested = none}>"Cancel"</button>
      <button class="primary">"Add"</button>
    </footer>
  </form>
}
