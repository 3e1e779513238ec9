// A block puts one vendor on one pitch for a span. Regular hours, requests and awards are all
// blocks.
import json { Json }
import ./hours { Span }

pub type VendorId = distinct Int
pub type PitchId = distinct Int
pub type BlockId = distinct Int

pub data Block is Json { key id: BlockId, vendor: VendorId, pitch: PitchId, span: Span }

// Two pitches that are too close to be worked at once. Their order doesn't matter.
pub type ClosePair = (PitchId, PitchId)

pub fn are_close(close: [ClosePair], a: PitchId, b: PitchId) -> Bool {
  close.has((a, b)) or close.has((b, a))
}

// The pitch is now marked as too close to just these neighbours, and no other mark has changed.
pub spec fn has_new_neighbours(
  was: [ClosePair],
  now: [ClosePair],
  pitch: PitchId,
  neighbours: [PitchId],
) -> Bool {
  every a: PitchId {
    every b: PitchId {
      if a == pitch {
        (now.has((a, b)) or now.has((b, a))) == neighbours.has(b)
      } else {
        b == pitch or now.has((a, b)) == was.has((a, b))
      }
    }
  }
}

// Two blocks clash if they can't both be worked.
pub fn clash(close: [ClosePair], a: Block, b: Block) -> Bool {
  a.span.overlaps(b.span)
    and (a.vendor == b.vendor or a.pitch == b.pitch or are_close(close, a.pitch, b.pitch))
}

// This is what the claims mean by blocks that can both be worked. It shares no code with `clash`,
// so that one slip can't change both.
pub spec fn can_both_sell(close: [ClosePair], a: Block, b: Block) -> Bool {
  are_at_once =
    a.span.day == b.span.day and max(a.span.from, b.span.from) < min(a.span.to, b.span.to)
  are_far_apart =
    a.pitch != b.pitch and not close.has((a.pitch, b.pitch)) and not close.has((b.pitch, a.pitch))
  not are_at_once or (are_far_apart and a.vendor != b.vendor)
}

pub spec fn can_all_sell(close: [ClosePair], blocks: [Block]) -> Bool {
  every later in 0..blocks.size {
    every earlier in 0..later { can_both_sell(close, blocks[earlier], blocks[later]) }
  }
}
