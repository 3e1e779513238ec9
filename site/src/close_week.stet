// Closes the week, once the person has seen what that will do.
import widgets/dialog { Dialog }
import widgets/toasts
import ./desk
import ./dialogs { CloseWhenGone }
import ./rules/wording

pub view CloseWeekButton() {
  var is_asking = false

  <button disabled={desk.office.vendors.is_empty()} on.click={@is_asking = true}>
    "Close the week…"
  </button>
  if @is_asking { <ClosingForm on.close={@is_asking = false}/> }
}

view ClosingForm(on.close) {
  var monday = desk.office.monday
  var keeps_requests = true

  // If another tab closes this week first, nothing is lost, and the new date says as much.
  live has_moved_on = desk.office.monday != @monday

  fn close_week() {
    desk.close_week(@keeps_requests)
    on.close()
    first = desk.pick_order.first() else return
    toasts.show(
      "{desk.office.vendor_name(first.vendor)} has first pick in the new week.",
      kind: :success,
    )
  }

  <CloseWhenGone is_gone={@has_moved_on} is_quiet={@has_moved_on} on.close={on.close()}/>
  <Dialog aria-label="Closing the week" on.close={on.close()}>
    <form on.submit={close_week() catch objection { toasts.show(objection.message, kind: :error) }}>
      <h2>"Close the week of {wording.short_date(@monday)}?"</h2>
      <p>
        "This records how everyone fared, which sets the next pick order. Released hours go back to their regulars."
      </p>
      <p><b>"Print the cards first, "</b>"since the board moves on to the next week."</p>
      if not desk.marked.is_empty() {
        <p class="alert warning">
          "{wording.cards_marked(desk.marked.size)}. Closing clears the marks."
        </p>
      }
      <label>
        <input type="checkbox" checked={edit @keeps_requests}/>"Keep everyone's requests"
      </label>
      <footer>
        <button type="button" on.click={on.close()}>"Not yet"</button>
        <button class="primary">"Close the week"</button>
      </footer>
    </form>
  </Dialog>
}
