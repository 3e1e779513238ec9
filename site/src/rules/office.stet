// Everything that the office has entered. Who gets what is worked out from this, and is only stored
// once the cards are issued.
import json { Json }
import time { Date }
import ./blocks { Block, PitchId, VendorId }
import ./ground { Explanation, Ground }
import ./hours { Day, Length }
import ./standing { PastWeek }

pub data Vendor is Json { key id: VendorId, name: Text, colour: Int = 0 }

// `directions` tells a vendor where to stand, and `busy` has the hours when the pitch sells best.
pub data Pitch is Json {
  key id: PitchId,
  name: Text,
  directions: Text = "",
  busy: Set<(Day, Int)> = Set(),
}

// A block as it's printed on its vendor's card, with its pitch's name and directions.
pub data CardLine is Json { block: Block, name: Text, directions: Text }

pub data Office {
  monday: Date,
  vendors: List<Vendor> = [],
  pitches: List<Pitch> = [],
  ground: Ground = Ground(),
  // Of one vendor's requests, those that come earlier rank higher.
  requests: List<Block> = [],
  useful_length: Length = 2,
  history: List<PastWeek> = [],
  next_id: Int = 1,
  is_sample: Bool = false,
  // What the cards said when they were last issued, or none if this week's haven't been. Only
  // issuing.stet changes this and the next.
  issued_cards: List<CardLine>? = none,
  // Why each refused request was refused when the cards were issued. A fixed block has its own.
  kept_reasons: Map<Block, Explanation> = Map(),
  // This changes whenever the office is replaced, as editions.stet explains.
  edition: Int = 0,
}

// Saves and backups have this field under its first name.
pub Office is Json { kept_reasons as "refusals" }

pub fn Office.is_issued(self) -> Bool { @issued_cards is not none }

pub fn Office.when_issued(self, request: Block) -> Explanation? {
  if @ground.fixed_for(request.id) is some(fixed) {
    fixed.explanation
  } else {
    @kept_reasons.get(request)
  }
}

// Returns the requests that are settled in turns. Until the cards are issued, that's all of them
// but those of vendors who are away.
pub fn Office.waiting(self) -> List<Block> { @requests.filter(it => @ground.is_waiting(it)) }

pub fn Office.vendor(self, id: VendorId) -> read Vendor? { @vendors.first_where(it => it.id == id) }

pub fn Office.pitch(self, id: PitchId) -> read Pitch? { @pitches.first_where(it => it.id == id) }

pub fn Office.rank_of(self, request: Block) -> Int {
  earlier = @requests[..@requests.find(request) else @requests.size]
  1 + earlier.count(it => it.vendor == request.vendor)
}

pub fn Office.vendor_name(self, id: VendorId) -> Text { @vendor(id)?.name else "A former vendor" }

pub fn Office.colour_of(self, id: VendorId) -> Int { @vendor(id)?.colour else 0 }

pub fn Office.pitch_name(self, id: PitchId) -> Text { @pitch(id)?.name else "a former pitch" }

pub fn Office.place_and_time(self, block: Block) -> Text {
  "{@pitch_name(block.pitch)}, {block.span.label()}"
}

pub fn Office.is_busy(self, id: PitchId, day: Day, hour: Int) -> Bool {
  @pitch(id) is some(pitch) and pitch.busy.has((day, hour))
}

pub fn Office.neighbours(self, id: PitchId) -> List<Pitch> {
  @pitches.filter(pitch => blocks.are_close(@ground.close, id, pitch.id))
}

// Returns the regular hours, released or not, and the requests.
pub fn Office.blocks(self) -> List<Block> { @ground.regulars.map(it => it.block) + @requests }
