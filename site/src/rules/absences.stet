// The hours that a vendor might turn up for, and that their card has to warn them off.
import ./blocks { Block }
import ./hours { Day, Span }

spec fn are_hours_not_given(spans: [Span], block: Block, awards: [Block]) -> Bool {
  every day: Day {
    every hour: Int {
      is_theirs = any it in awards {
        it.vendor == block.vendor and it.pitch == block.pitch and it.span.has(day, hour)
      }

      spans.any(it => it.has(day, hour)) == (block.span.has(day, hour) and not is_theirs)
    }
  }
}

// Returns the stretches of a refused or released block in which its vendor doesn't have that pitch.
pub fn not_given(block: Block, awards: [Block]) -> List<Span> {
  claim are_hours_not_given(result, block, awards)

  var left: List<Span> = [block.span]
  for done, award in awards {
    invariant are_hours_not_given(left, block, awards[..done])

    if award.vendor == block.vendor and award.pitch == block.pitch {
      left = left.flat_map(span => span.without(award.span))
    }
  }

  left
}
