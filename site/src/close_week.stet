// Closes the week, once the person has seen what that will do.
import time { Date }
import widgets/dialog { Dialog }
import widgets/toasts
import ./desk
import ./open_forms { CloseWhenGone }
import ./wording

pub view CloseWeekButton() {
  var asking_about: Date? = none

  // The question is about one week, so it goes for good if another tab closes that week first.
  task forget_closed_week {
    restart on desk.office.monday

    @asking_about = none
  }

  <button disabled={desk.office.vendors.is_empty()} on.click={@asking_about = desk.office.monday}>
    "Close the week…"
  </button>
  if @asking_about == desk.office.monday { <Question on.close={@asking_about = none}/> }
}

view Question(on.close) {
  var keeps_requests = true

  fn close_week() {
    desk.close_week(@keeps_requests)
    on.close()
    first = desk.pick_order.first() else return
    toasts.show(
      "{desk.office.vendor_name(first.vendor)} has first pick in the new week.",
      kind: :success,
    )
  }

  <CloseWhenGone on.close={on.close()}/>
  <Dialog aria-label="Closing the week" on.close={on.close()}>
    <form on.submit={close_week() catch objection { toasts.show(objection.message, kind: :error) }}>
      <h2>"Close the week of {wording.short_date(desk.office.monday)}?"</h2>
      <p>
        "This records how everyone fared, which sets the next pick order. Released hours go back to their regulars."
      </p>
      <p><b>"Print the cards first, "</b>"since the board moves on to the next week."</p>
      if not desk.marked.is_empty() {
        <p class="alert warning">
          "{wording.cards_marked(desk.marked.size)}. Closing clears the marks."
        </p>
      }
      <label>
        <input type="checkbox" checked={edit @keeps_requests}/>"Keep everyone's requests"
      </label>
      <footer>
        <button type="button" on.click={on.close()}>"Not yet"</button>
        <button class="primary">"Close the week"</button>
      </footer>
    </form>
  </Dialog>
}
