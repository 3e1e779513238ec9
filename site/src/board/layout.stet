// Works out what a track shows. A track is one pitch on one day.
import ../rules/blocks { Block, PitchId }
import ../rules/fates { Fate }
import ../rules/ground { Regular }
import ../rules/hours { Day }
import ../rules/office { Office }
import ../rules/turns { Decision }

pub table Look | caption: Str  | is_worked: Bool {
  regular      | "regular"     | true
  fixed        | "fixed"       | true
  awarded      | "awarded"     | true
  trimmed      | "trimmed"     | false
  refused      | "refused"     | false
  released     | "released"    | false
  handed_back  | "handed back" | false
  away         | "away"        | false
  waiting      | "waiting"     | false
}

pub data Piece { block: Block, look: Look }

spec fn is_worked(pieces: [Piece], block: Block) -> Bool {
  pieces.any(it => it.look.is_worked and it.block == block)
}

// `unheard` has the decisions that a replay hasn't reached yet.
pub fn pieces(entered: Office, heard: [Decision], unheard: [Decision]) -> List<Piece> {
  // The pieces that look worked are just the held hours, the fixed blocks and the awards so far.
  claim every block: Block {
    is_worked(result, block)
      == (entered.ground.immovable().has(block) or heard.any(it => it.award == block))
  }

  var found = entered.ground.regulars.map(it => Piece {
    block: it.block,
    look: if entered.ground.is_away(it.block.vendor) {
      :away
    } else if it.is_released {
      :released
    } else {
      :regular
    },
  })

  known = fates.all(entered, heard)
  for done, fate in known {
    invariant every block: Block {
      is_worked(found, block)
        == ((entered.ground.regulars.has(Regular { block })
            and not entered.ground.away.has(block.vendor))
          or known[..done].any(it => it.gives(block)))
    }

    found += pieces_of(fate)
  }

  for decision in unheard {
    found.push(Piece { block: decision.ask.request, look: :waiting })
  }

  found.sorted_by(piece => piece.block.span.from)
}

// A trimmed request has two pieces: what was given, and what was asked for.
fn pieces_of(fate: Fate) -> List<Piece> {
  claim every block: Block { is_worked(result, block) == fate.gives(block) }

  var found: List<Piece> = match fate.state {
    :heard(decision) => if decision.award is some(block) {
      [Piece { block, look: :awarded }]
    } else {
      [Piece { block: fate.request, look: :refused }]
    }
    :fixed(fixed) => [Piece { block: fixed.block, look: :fixed }]
    :handed_back(block) => [Piece { block, look: :handed_back }]
    :away(_) => [Piece { block: fate.request, look: :away }]
  }

  if fate.outcome() == :trimmed { found.push(Piece { block: fate.request, look: :trimmed }) }
  found
}

pub fn is_on_track(block: Block, pitch: PitchId, day: Day) -> Bool {
  block.pitch == pitch and block.span.day == day
}

// The first lane has the blocks that will be worked. The rest are packed below it, so that none
// hides another.
pub fn lanes(on_track: [Piece]) -> List<List<Piece>> {
  var packed: List<List<Piece>> = [on_track.filter(it => it.look.is_worked)]
  for piece in on_track.filter(it => not it.look.is_worked) {
    room =
      packed[1..].find_where(lane => lane.all(it => not it.block.span.overlaps(piece.block.span)))
    if room is some(at) { packed[at + 1].push(piece) } else { packed.push([piece]) }
  }

  packed
}

test "every piece gets a lane, and none below the first hides another" (on_track: List<Piece>) {
  packed = lanes(on_track)
  expect packed.sum(lane => lane.size) == on_track.size
  for lane in packed[1..] {
    expect lane.all(a => lane.count(b => a.block.span.overlaps(b.block.span)) == 1)
  }
}
