// What drawing on the board does.
import ../desk
import ../rules/blocks { PitchId, VendorId }
import ../rules/edits
import ../rules/hours { Span }

pub table Pen | label: Str {
  request     | "Request"
  regular     | "Regular"
  busy        | "Busy"
  quiet       | "Not busy"
}

pub var pen = Pen.request

pub fn subject(vendor: VendorId?) -> Text {
  name = vendor.map(id => desk.office.vendor_name(id)) else "a vendor"
  match @pen {
    :request => "a request for {name}"
    :regular => "regular hours for {name}"
    :busy => "busy hours"
    :quiet => "hours that aren't busy"
  }
}

// Draws all of the spans as one step, or else none of them.
pub fn draw(vendor: VendorId, pitch: PitchId, spans: [Span]) {
  desk.change(entered => {
    for span in spans {
      match @pen {
        :request => edits.add_block(edit entered, :request, vendor, pitch, span)
        :regular => edits.add_block(edit entered, :regular, vendor, pitch, span)
        :busy => edits.set_busy(edit entered, pitch, span, true)
        :quiet => edits.set_busy(edit entered, pitch, span, false)
      }
    }
  })
}

pub view PenPicker() {
  <div class="segmented" role="group" aria-label="What to draw">
    for choice in Pen.all {
      <button aria-pressed={@pen == choice} on.click={@pen = choice}>{choice.label}</button>
    }
  </div>
}
