// Round numbers for tests, chosen so that the answers can be worked out by hand.
import time { Date }
import ./block { Block, Purchase }
import ./entry { Count, Sawing, Work }
import ./measures { Cuboid, Cut, Kerf, Thickness }

pub const litre = 1_000_000

// It's 2,000 litres, and each millimetre sawn from its face is 2 of them.
pub const two_cubic_metres = Cuboid { length: 200, width: 100, height: 100 }

// It's 100 litres.
pub const offcut = Cuboid { length: 100, width: 50, height: 20 }

pub fn march(day: Int) -> Date { Date.of(2025, 3, day) else panic("March has no such day") }

// Slabs from the whole face of the block.
pub fn sawn(good: Count, cracked: Count, thickness: Thickness = 40, kerf: Kerf = 10) -> Work {
  :sawn(Sawing { cut: Cut { length: 200, width: 100, thickness, kerf }, good, cracked })
}

// With its freight, it costs 15,000 rupees.
pub fn five_tonnes() -> Purchase {
  Purchase {
    mark: "B-1",
    quarry: "Red Hill",
    bought_on: march(1),
    weight: 5,
    price: 2500,
    freight: 500,
    size: two_cubic_metres,
  }
}

pub fn block_after(works: [Work], purchase: Purchase = five_tonnes()) -> Block {
  var block = Block(purchase.mark, purchase)
  for work in works { block.apply(:log(purchase.bought_on, work)) }
  block
}
