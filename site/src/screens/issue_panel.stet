// Issues the cards, and says where the issue stands.
import ../desk
import ../rules/issuing

pub view IssuePanel() {
  <div class="sheet row screen-only">
    <p class="apart">
      if desk.office.is_issued() {
        <b>"This week is issued, "</b>
        "with {desk.office.ground.fixed.size.with_noun("fixed block", "fixed blocks")}. Other awards can change until you issue again."
      } else {
        <b>"This week isn't issued, "</b>
        "so any change settles it all again. Issuing fixes every award. Printing alone doesn't."
      }
    </p>
    <button
      disabled={desk.office.vendors.is_empty()}
      on.click={desk.change_or_warn(entered => issuing.issue_cards(edit entered))}
    >
      "Issue the cards"
    </button>
  </div>
}

// This shows on every screen.
pub view IssueStatus() {
  if not desk.office.is_issued() { return }
  <span class="badge success">"Cards issued"</span>
}
