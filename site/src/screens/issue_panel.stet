// Issues the cards, and says where the issue stands.
import widgets/dialog
import ../desk
import ../dialogs { WithdrawQuestion }
import ../rules/issuing
import ../rules/wording

action settle_afresh() {
  skip if running

  detail = "Every block will be unfixed, so vendors may lose hours that are on their cards. Hand-backs stay."
  if await dialog.confirm(
    "Settle the week afresh?",
    detail: detail,
    accept: "Unfix every block",
    is_destructive: true,
  ) {
    desk.settle_afresh()
  }
}

pub view IssuePanel() {
  <div class="sheet row screen-only">
    <p class="apart">
      if desk.office.is_issued() {
        <b>"This week is issued, "</b>
        "with {desk.office.ground.fixed.size.with_noun("fixed block", "fixed blocks")}. Other awards can change until you issue again."
        if not desk.marked.is_empty() { " That clears the marks, so print the marked cards first." }
      } else {
        <b>"This week isn't issued, "</b>
        "so any change settles it all again. Issuing fixes every award. Printing alone doesn't."
      }
    </p>
    if desk.office.is_issued() {
      <button
        class="ghost"
        disabled={desk.office.ground.fixed.is_empty()}
        on.click={settle_afresh()}
      >
        "Settle afresh"
      </button>
    }
    <button
      disabled={desk.office.vendors.is_empty()}
      on.click={desk.change_or_warn(entered => issuing.issue_cards(edit entered))}
    >
      "Issue the cards"
    </button>
  </div>

  // A yes mustn't unfix blocks that another tab has issued since the question.
  if settle_afresh.running {
    <WithdrawQuestion about={desk.office.ground.fixed} on.close={settle_afresh.stop()}/>
  }
}

// This shows on every screen.
pub view IssueStatus() {
  if not desk.office.is_issued() { return }
  <span class="badge success">"Cards issued"</span>
  if not desk.marked.is_empty() {
    <span class="badge warning">{wording.cards_marked(desk.marked.size)}</span>
  }
}
