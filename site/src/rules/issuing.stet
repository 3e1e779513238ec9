// Issuing the cards, after which the week stands.
import ./blocks { Block }
import ./ground { Fixed }
import ./office { CardLine, Office }
import ./turns { Decision }
import ./week

// Fixes every award on the board, and notes what the cards say.
pub fn issue_cards(edit entered: Office) {
  settled = week.settle(entered)
  entered.issued_cards = card_lines(entered, settled.awards)
  entered.ground.fix(settled.decisions.filter_map(as_fixed))
}

fn as_fixed(decision: Decision) -> Fixed? {
  Fixed { block: try decision.award, is_contested: decision.is_contested }
}

fn card_lines(entered: Office, awards: [Block]) -> List<CardLine> {
  awards.map(block => {
    pitch = entered.pitch(block.pitch) else panic("a pitch takes its blocks with it")
    CardLine { block, name: pitch.name, directions: pitch.directions }
  })
}

// Unfixes every block. The week is still issued, and the cards are still in pockets.
pub fn settle_afresh(edit entered: Office) { entered.ground.unfix_all() }
