// Sets the board's date, and asks first if that would forget closed weeks or end the issue.
import time { Date }
import widgets/dialog
import ./desk
import ./dialogs { WithdrawQuestion }
import ./rules/calendar { Costs }
import ./rules/wording

action set_week(day: Date?) {
  skip if running

  monday = day?.monday() else return
  costs = calendar.costs_of_going_to(desk.office, monday)

  // `desk.go_to_week` can forget weeks, so app.stet proves that it's only called after a yes. With
  // nothing to lose there's no question, and an everyday edit is proved to lose nothing.
  if costs.is_free() {
    return desk.change_or_warn(entered => entered.monday = monday)
  }

  (verb, accept) = if costs.reopens() { ("Reopen", "Reopen") } else { ("Go to", "End the issue") }
  question = "{verb} the week of {wording.short_date(monday)}?"
  if await dialog.confirm(question, detail: in_words(costs), accept: accept, is_destructive: true) {
    desk.go_to_week(monday)
  }
}

fn in_words(costs: Costs) -> Text {
  var said = List<Text>()
  if costs.reopens() {
    weeks = costs.weeks_forgotten.with_noun("closed week", "closed weeks")
    said.push("{weeks} will be forgotten. Releases and cleared requests won't come back.")
    if costs.issue != :kept {
      said.push(
        "Fixed blocks, hand-backs and that week's “Away” ticks won't come back, so the board may differ from the cards."
      )
    }

    if not costs.still_away.is_empty() {
      said.push(
        "{wording.listed(costs.still_away)} will be away in the reopened week, since they're ticked now."
      )
    }
  }

  if costs.issue == :ended {
    said.push(
      "This week is issued. Leaving it ends the issue, with its fixed blocks, hand-backs and marks, and records nothing."
    )
  }

  said.join(" ")
}

pub view WeekDate() {
  <DateForm key={desk.office.monday}/>

  // The question is about the records, the issue and the ticks.
  if set_week.running {
    <WithdrawQuestion
      about={(desk.office.history, desk.office.issued_cards, desk.office.ground.away)}
      on.close={set_week.stop()}
    />
  }
}

view DateForm() {
  var day: Date? = desk.office.monday

  <section class="sheet stack">
    <h2>"The board's date"</h2>
    <form class="field-and-button" on.submit={set_week(@day)}>
      <label>"Any day in the week" <input type="date" required value={edit @day}/></label>
      <button>"Set"</button>
    </form>
    <p class="hint">
      "Going back to a closed week reopens it. To move on and record how everyone fared, close the week."
    </p>
  </section>
}
