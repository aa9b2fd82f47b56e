// Round numbers for tests, chosen so that the answers can be worked out by hand.
import time { Date }
import ./block { Block, Purchase }
import ./entry { Breakage, Count, Cutting, Fault, Pile, Sawing, Slabs, Work }
import ./measures { Centimetres, Cuboid, Cut, Kerf, Price, Thickness, Weight }

pub const litre = 1_000_000

// It's 2,000 litres, and each millimetre sawn from its face is 2 of them.
pub const two_cubic_metres = Cuboid { length: 200, width: 100, height: 100 }

// It's 100 litres.
pub const offcut = Cuboid { length: 100, width: 50, height: 20 }

pub fn march(day: Int) -> Date { Date.of(2025, 3, day) else panic("March has no such day") }

// Slabs from the whole face of the block.
pub fn sawn(good: Count, cracked: Count, thickness: Thickness = 40, kerf: Kerf = 10) -> Work {
  :sawn(Sawing { cut: Cut { length: 200, width: 100, thickness, kerf }, good, cracked })
}

// Slabs of the standard thickness and cut. Each takes 74 litres.
pub fn thirties(good: Count, cracked: Count) -> Work { sawn(good, cracked, thickness: 30, kerf: 7) }

// It's as much stone as ten of those.
pub const big_piece = Work.set_aside(Cuboid { length: 200, width: 100, height: 37 })

pub fn broke(batch: Int, count: Slabs, fault: Fault) -> Work {
  :slabs_broke(Breakage { batch, count, fault })
}

pub fn cut_down(
  batch: Int,
  count: Slabs,
  pile: Pile,
  size: (Centimetres, Centimetres),
  per_slab: Slabs = 1,
) -> Work {
  :cut_down(Cutting { batch, pile, count, length: size.0, width: size.1, per_slab })
}

// With its freight, it costs 15,000 rupees.
pub fn five_tonnes() -> Purchase {
  Purchase {
    mark: "B-1",
    quarry: "Red Hill",
    bought_on: march(1),
    weight: 5,
    price: 2500,
    freight: 500,
    size: two_cubic_metres,
  }
}

pub fn block_after(works: [Work], purchase: Purchase = five_tonnes()) -> Block {
  var block = Block(purchase.mark, purchase)
  for work in works { block.apply(:log(purchase.bought_on, work)) }
  block
}

// It's bought as `five_tonnes` is, and its mark is its quarry's name.
pub fn block_from(quarry: Str, works: [Work], price: Price = 2500) -> Block {
  block_after(works, purchase: Purchase { ..five_tonnes(), mark: quarry, quarry, price })
}

// The smallest slab that the forms take.
pub const speck = Cut { length: 1, width: 1, thickness: 5, kerf: 0.5 }

// The ends of what the largest block can give.
pub type Extreme = sound | cracked | pieces

// One day's finished 10 m cubes, from a quarry that's named for what they gave. The first also
// gives one speck, which may then bear the cost of them all.
pub fn giants(gives: Extreme, count: Int, weight: Weight, price: Price) -> List<Block> {
  cut = Cut { length: 1000, width: 1000, thickness: 60, kerf: 30 }
  bulk: Work = match gives {
    :sound => :sawn(Sawing { cut, good: 111, cracked: 0 })
    :cracked => :sawn(Sawing { cut, good: 0, cracked: 111 })
    :pieces => :set_aside(Cuboid { length: 999, width: 999, height: 999 })
  }

  size = Cuboid { length: 1000, width: 1000, height: 1000 }
  bought = Purchase { ..five_tonnes(), quarry: gives.name, weight, price, freight: price, size }
  List.filled_by(count, i => {
    var works: List<Work> = [bulk]
    if i == 0 {
      works.push(:sawn(Sawing { cut: speck, good: 1, cracked: 0 }))
    }

    block_after(works + [:finished(:shape)], purchase: Purchase {
      ..bought,
      mark: "{gives.name}-{i}",
    })
  })
}

// A finished block of 24 slabs of the standard thickness, of which the rest were rejects.
pub fn block_of_24(quarry: Str, good: Count, day: Date = march(1)) -> Block {
  block_after([thirties(good, 24 - good), :finished(:shape)], purchase: Purchase {
    ..five_tonnes(),
    mark: "{quarry}-{day}",
    quarry,
    bought_on: day,
  })
}
