// Issuing the cards, after which the week stands.
import ./ground { Fixed }
import ./office { Office }
import ./reprints
import ./turns { Decision }
import ./week

// Fixes every award on the board, and notes what the cards say.
pub fn issue_cards(edit entered: Office) {
  settled = week.settle(entered)
  entered.issued_cards = reprints.card_lines(entered, settled.awards)
  entered.ground.fix(settled.decisions.filter_map(as_fixed))
}

fn as_fixed(decision: Decision) -> Fixed? {
  Fixed { block: try decision.award, is_contested: decision.is_contested }
}

// Unfixes every block. The week is still issued, and the cards are still in pockets.
pub fn settle_afresh(edit entered: Office) { entered.ground.unfix_all() }
