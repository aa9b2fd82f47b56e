// A made-up yard for the first visit. Its blocks go through the same rules as real ones.
import random
import time { Date }
import ./rules/block { Block, Change, Purchase }
import ./rules/entry { Breakage, Cutting, Fault, Lump, PieceSale, Pile, Sawing, SlabSale, Work }
import ./rules/measures { Cuboid, Cut, Millimetres, Rupees, Tonnes }

const id_prefix = "sample-"
const rounds = 9

// Flaws and shape are percentages, which drift from the first figure to the second over the year.
// The cheapest tonne is the dearest slab, and the best stone is sawn the thinnest.
table Source | label: Str | price: Int | freight: Int | flaws: (Int, Int) | shape: (Int, Int)
    | thickness: Int {
  karauli | "Karauli Red"   | 2300 | 450 | (14, 50) | (15, 19) | 40
  dholpur | "Dholpur Beige" | 3150 | 500 | (9, 6)   | (11, 9)  | 20
  bijolia | "Bijolia Grey"  | 2750 | 650 | (22, 7)  | (33, 20) | 30
  bansi   | "Bansi Pink"    | 3500 | 400 | (18, 14) | (18, 16) | 30
}

pub fn is_sample(block: Block) -> Bool { block.id.starts_with(id_prefix) }

// A sample block's log is free to try, but real details typed over its purchase would be erased.
pub fn allows(block: Block, change: Change) -> Bool {
  not (is_sample(block) and change is :correct_purchase(_))
}

// Each quarry sends a block about every five weeks, and the newest are still on the saw.
pub fn blocks(today: Date) -> List<Block> {
  var rng = random.new(11), made = List<Block>()
  for round in 0..rounds {
    for source in Source.all {
      age = (rounds - round) * 36 - Int(source) * 10 - rng.below(5)
      var block = Block(
        "{id_prefix}{made.size}",
        purchase(edit rng, source, round, made.size, days_after(today, -age)),
      )
      for step, work in plan(edit rng, source, round, block.purchase.size) {
        day = days_after(block.purchase.bought_on, 3 + step * 6)
        if day > today { break }
        block.apply(:log(day, work)) catch _ { panic("the sample breaks a rule") }
      }

      made.push(block)
    }
  }

  made
}

fn days_after(day: Date, days: Int) -> Date {
  day.plus_days(days) else panic("the date is too far off")
}

fn purchase(
  edit rng: random.Rng,
  source: Source,
  round: Int,
  number: Int,
  bought_on: Date,
) -> Purchase {
  size = Cuboid {
    length: 200 + rng.below(9) * 10,
    width: 100 + rng.below(6) * 5,
    height: 85 + rng.below(7) * 5,
  }

  // A misshapen block has more air inside its measurements.
  density = 2400 - drift(source.shape, round) * 10 + rng.below(60)
  Purchase {
    mark: "S-{number + 1}",
    quarry: source.label,
    bought_on,
    weight: Tonnes.units(size.volume() * density / 10_000_000_000 * 10),
    price: Rupees(source.price + round / 3 * 50),
    freight: Rupees(source.freight),
    size,
  }
}

fn drift(ends: (Int, Int), round: Int) -> Int { ends.0 + (ends.1 - ends.0) * round / (rounds - 1) }

// The work on one block, in order. A sale names its batch or its piece by place in this list.
fn plan(edit rng: random.Rng, source: Source, round: Int, size: Cuboid) -> List<Work> {
  skin = Cuboid { ..size, height: 4 + rng.below(3) }
  piece = Cuboid { length: 90 + rng.below(5) * 10, width: 50, height: 20 + rng.below(3) * 5 }
  sawable = size.volume() * (97 - drift(source.shape, round) + rng.below(7)) / 100 - piece.volume()
  flaws = drift(source.flaws, round) + rng.below(7) - 3
  first = sawing(size, source.thickness, sawable * 3 / 5, flaws)
  second = sawing(size, 30, sawable - first.stone(), flaws)
  (fault, pile) = if round % 2 == 0 {
    (Fault.handling, Pile.broken)
  } else {
    (Fault.hidden_crack, Pile.rejects)
  }

  var works: List<Work> = [
    :discarded(Lump { size: skin, cause: :shape }),
    :sawn(first),
    :sawn(second),
    :set_aside(piece),
    :slabs_sold(sale(edit rng, 2, first, first.good)),
    :finished(:shape),
    :slabs_broke(Breakage { batch: 3, count: 2, fault }),
    :cut_down(Cutting { batch: 3, pile, count: 1, length: 90, width: 60, per_slab: 2 }),
  ]

  if round < rounds - 2 {
    works.push(:slabs_sold(sale(edit rng, 3, second, second.good - 2)))
    works.push(:slabs_sold(SlabSale { batch: 8, count: 2, rate: 70 }))
  }

  if round < rounds - 3 { works.push(:piece_sold(PieceSale { piece: 4, amount: 400 })) }
  works
}

fn sawing(size: Cuboid, thickness: Int, stone: Int, flaws: Int) -> Sawing {
  cut = Cut {
    length: size.length - 10,
    width: size.width - 5,
    thickness: Millimetres(thickness),
    kerf: 7,
  }

  count = stone / cut.bite()
  cracked = (count * flaws + 50) / 100
  Sawing { cut, good: count - cracked, cracked }
}

fn sale(edit rng: random.Rng, batch: Int, sawn: Sawing, count: Int) -> SlabSale {
  rate = 16 + sawn.cut.thickness.units / 5 + rng.below(5) - 2
  SlabSale { batch, count, rate: Rupees(rate) }
}
