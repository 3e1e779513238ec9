import ./towns { LateEdit, Town }
import ./week

test "whatever is edited after issuing, each request has just one fate, and it's the true one" (
  town: Town,
  late_edits: [LateEdit; 8],
) {
  var entered = town.to_office()
  for late_edit in [LateEdit.issue_again] + late_edits[..] {
    late_edit.attempt(edit entered)
    found = all(entered, week.settle(entered).decisions)
    expect found.map(it => it.request).sorted_by(it => Int(it.id))
      == entered.requests.sorted_by(it => Int(it.id))
    for fate in found {
      expect (fate.state is :heard(_)) == entered.waiting().has(fate.request)
      expect (fate.state is :away(_)) == entered.ground.away.has(fate.request.vendor)
      expect (fate.state is :fixed(_))
        == entered.ground.fixed.any(it => it.block.id == fate.request.id)
    }
  }
}
