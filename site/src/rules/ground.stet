// What's fixed before any request is heard: the regulars' hours, and which pitches are too close.
//
// If two regulars could stand too close together, one of the paper's rules would have to give way.
// So that's refused here, whether the hours or the closeness came second.
import json { Json }
import ./blocks { Block, BlockId, ClosePair, PitchId, can_both_sell, clash }

pub data Regular is Json { block: Block, is_released: Bool = false }

// Released hours are covered too, since their regular has them back next week.
pub type Ground { pub readonly regulars: List<Regular>, pub readonly close: List<ClosePair> }
  // allow(slow-guard): An office has a few hundred regular blocks at most.
  claim every later in 0..@regulars.size {
    every earlier in 0..later {
      can_both_sell(@close, @regulars[earlier].block, @regulars[later].block)
    }
  }

pub Ground is Json

// A change was refused because these regular hours couldn't both be kept.
pub data Clash { standing: Block, other: Block }

pub fn Ground.new() -> Ground { Ground { regulars: [], close: [] } }

pub fn Ground.add(edit self, block: Block) {
  claim succeeds == (old @regulars).all(it => can_both_sell(@close, it.block, block))
  claim @regulars == if succeeds { old @regulars + [Regular { block }] } else { old @regulars }
  claim @close == old @close

  if @regulars.first_where(it => clash(@close, it.block, block)) is some(regular) {
    fail Clash { standing: regular.block, other: block }
  }

  @regulars.push(Regular { block })
}

// These are the regular hours that an edit to one block has to leave alone, releases and all.
pub spec fn Ground.apart_from(self, id: BlockId) -> [Regular] {
  @regulars.filter(regular => regular.block.id != id)
}

pub fn Ground.remove(edit self, id: BlockId) {
  claim @regulars == (old self).apart_from(id) and @close == old @close

  @regulars.retain(regular => regular.block.id != id)
}

pub fn Ground.remove_where(edit self, should_go: fn(Block) -> Bool) {
  @regulars.retain(regular => not should_go(regular.block))
}

pub fn Ground.set_released(edit self, id: BlockId, is_released: Bool) {
  claim @regulars.map(it => it.block) == (old @regulars).map(it => it.block)
  claim @apart_from(id) == (old self).apart_from(id) and @close == old @close
  claim if @regulars.first_where(it => it.block.id == id) is some(it) {
    it.is_released == is_released
  }

  position = @regulars.find_where(regular => regular.block.id == id) else return
  @regulars[position].is_released = is_released
}

pub fn Ground.end_releases(edit self) {
  claim @regulars == (old @regulars).map(regular => Regular { block: regular.block })

  for edit regular in @regulars { regular.is_released = false }
}

// No two regulars are on this pitch and one of these neighbours at once.
pub spec fn Ground.has_room_for(self, pitch: PitchId, neighbours: [PitchId]) -> Bool {
  blocks.can_all_sell(neighbours.map(it => (pitch, it)), @regulars.map(it => it.block))
}

// Makes `neighbours` the only pitches that are too close to this one.
pub fn Ground.set_neighbours(edit self, pitch: PitchId, neighbours: [PitchId]) {
  claim @regulars == old @regulars
  claim if fails { @close == old @close } else { neighbours.all(it => @close.has((pitch, it))) }
  claim if succeeds {
    blocks.has_new_neighbours(old @close, @close, pitch, neighbours)
  }

  claim succeeds == (old self).has_room_for(pitch, neighbours)

  others = @close.filter(((a, b)) => a != pitch and b != pitch)
  close = others + neighbours.map(neighbour => (pitch, neighbour))
  for later in 0..@regulars.size {
    other = @regulars[later].block
    if @regulars[..later].first_where(it => clash(close, it.block, other)) is some(regular) {
      fail Clash { standing: regular.block, other }
    }
  }

  @close = close
}

// Returns the regular hours that haven't been released.
pub fn Ground.held(self) -> List<Block> {
  claim blocks.can_all_sell(@close, result)
  claim every block: Block {
    result.has(block) == @regulars.has(Regular { block, is_released: false })
  }

  @regulars.filter(regular => not regular.is_released).map(regular => regular.block)
}
