// The hours that a vendor might turn up for, and that their card has to warn them off.
import ./blocks { Block }
import ./hours { Day, Span }

// Returns the stretches of a refused or released block in which its vendor doesn't have that pitch.
pub fn not_given(block: Block, awards: [Block]) -> List<Span> {
  claim every day: Day {
    every hour: Int {
      is_theirs = any it in awards {
        it.vendor == block.vendor and it.pitch == block.pitch and it.span.has(day, hour)
      }

      result.any(it => it.has(day, hour)) == (block.span.has(day, hour) and not is_theirs)
    }
  }

  [block.span]
}
