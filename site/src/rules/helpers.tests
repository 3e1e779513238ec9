// Short names for the people and places in the rules' tests.
import time { Date }
import ./blocks { Block, BlockId, PitchId, VendorId }
import ./hours { Day, Hour, Span }
import ./office { Office, Pitch, Vendor }

pub const ann = VendorId(1)
pub const bob = VendorId(2)
pub const cat = VendorId(3)

pub const station = PitchId(4)
pub const steps = PitchId(5)
pub const market = PitchId(6)

pub const first_monday = Date { year: 2027, month: 1, day: 4 }

pub fn span(from: Hour, to: Hour, day: Day = :monday) -> Span { Span { day, from, to } }

pub fn block(id: Int, vendor: VendorId, pitch: PitchId, at: Span) -> Block {
  Block { id: BlockId(id), vendor, pitch, span: at }
}

// The station and its steps are too close to each other.
pub fn small_office() -> Office {
  var entered = Office {
    monday: first_monday,
    vendors: [
      Vendor { id: ann, name: "Ann" },
      Vendor { id: bob, name: "Bob" },
      Vendor { id: cat, name: "Cat" },
    ],
    pitches: [
      Pitch { id: station, name: "Station" },
      Pitch { id: steps, name: "Steps" },
      Pitch { id: market, name: "Market" },
    ],
    next_id: 10,
  }

  entered.ground.set_neighbours(station, [steps])
  entered
}
