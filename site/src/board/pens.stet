// What drawing on the board does.
import ../desk
import ../rules/blocks { PitchId }
import ../rules/edits { Objection }
import ../rules/hours { Span }
import ./chosen

pub table Pen | label: Str {
  request     | "Request"
  regular     | "Regular"
  busy        | "Busy"
  quiet       | "Not busy"
}

pub var pen = Pen.request

live name = chosen.vendor.map(id => desk.office.vendor_name(id)) else "a vendor"

pub live subject: Text = match @pen {
  :request => "a request for {@name}"
  :regular => "regular hours for {@name}"
  :busy => "busy hours"
  :quiet => "hours that aren't busy"
}

// Draws all of the spans as one step, or else none of them.
pub fn draw(pitch: PitchId, spans: [Span]) {
  vendor = chosen.vendor else fail Objection { message: "Add a vendor first." }
  desk.change(entered => {
    for span in spans {
      match @pen {
        :request => edits.add_block(edit entered, :request, vendor, pitch, span)
        :regular => edits.add_block(edit entered, :regular, vendor, pitch, span)
        :busy => edits.set_busy(edit entered, pitch, span, true)
        :quiet => edits.set_busy(edit entered, pitch, span, false)
      }
    }
  })
}

pub view PenPicker() {
  <div class="segmented" role="group" aria-label="What to draw">
    for choice in Pen.all {
      <button aria-pressed={@pen == choice} on.click={@pen = choice}>{choice.label}</button>
    }
  </div>
}
