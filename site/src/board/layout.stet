// Works out what a track shows. A track is one pitch on one day.
import ../rules/blocks { Block, PitchId }
import ../rules/explain
import ../rules/ground { Regular }
import ../rules/hours { Day }
import ../rules/office { Office }
import ../rules/turns { Decision }

pub table Look | caption: Str  | is_worked: Bool {
  regular      | "regular"     | true
  fixed        | "fixed"       | true
  awarded      | "awarded"     | true
  trimmed      | "trimmed"     | false
  refused      | "refused"     | false
  released     | "released"    | false
  handed_back  | "handed back" | false
  away         | "away"        | false
  waiting      | "waiting"     | false
}

pub data Piece { block: Block, look: Look }

spec fn is_worked(pieces: [Piece], block: Block) -> Bool {
  pieces.any(it => it.look.is_worked and it.block == block)
}

// A trimmed request has two pieces: what was given, and what was asked for.
pub fn pieces(entered: Office, heard: [Decision], unheard: [Decision]) -> List<Piece> {
  // The pieces that look worked are just the held hours, the fixed blocks and the awards so far.
  claim every block: Block {
    is_worked(result, block)
      == (entered.ground.immovable().has(block) or heard.any(it => it.award == block))
  }

  var found = entered.ground.regulars.map(it => Piece {
    block: it.block,
    look: if entered.ground.is_away(it.block.vendor) {
      :away
    } else if it.is_released {
      :released
    } else {
      :regular
    },
  })

  for done, fixed in entered.ground.fixed {
    invariant every block: Block {
      is_worked(found, block)
        == ((entered.ground.regulars.has(Regular { block })
            and not entered.ground.away.has(block.vendor))
          or entered.ground.fixed[..done].any(it => it.block == block))
    }

    found.push(Piece { block: fixed.block, look: :fixed })
    request = entered.request(fixed.block.id)
    if request != fixed.block { found.push(Piece { block: request, look: :trimmed }) }
  }

  found += entered.present_hand_backs().map(block => Piece { block, look: :handed_back })
  found += entered.away_requests().map(block => Piece { block, look: :away })

  for done, decision in heard {
    invariant every block: Block {
      is_worked(found, block)
        == (entered.ground.immovable().has(block) or heard[..done].any(it => it.award == block))
    }

    if decision.award is some(block) { found.push(Piece { block, look: :awarded }) }
    match explain.outcome(decision) {
      :awarded => {}
      :trimmed => found.push(Piece { block: decision.ask.request, look: :trimmed })
      :refused => found.push(Piece { block: decision.ask.request, look: :refused })
    }
  }

  for decision in unheard {
    found.push(Piece { block: decision.ask.request, look: :waiting })
  }

  found.sorted_by(piece => piece.block.span.from)
}

pub fn is_on_track(block: Block, pitch: PitchId, day: Day) -> Bool {
  block.pitch == pitch and block.span.day == day
}

// The first lane has the blocks that will be worked. The rest are packed below it, so that none
// hides another.
pub fn lanes(on_track: [Piece]) -> List<List<Piece>> {
  var packed: List<List<Piece>> = [on_track.filter(it => it.look.is_worked)]
  for piece in on_track.filter(it => not it.look.is_worked) {
    room =
      packed[1..].find_where(lane => lane.all(it => not it.block.span.overlaps(piece.block.span)))
    if room is some(at) { packed[at + 1].push(piece) } else { packed.push([piece]) }
  }

  packed
}

test "every piece gets a lane, and none below the first hides another" (on_track: List<Piece>) {
  packed = lanes(on_track)
  expect packed.sum(lane => lane.size) == on_track.size
  for lane in packed[1..] {
    expect lane.all(a => lane.count(b => a.block.span.overlaps(b.block.span)) == 1)
  }
}
