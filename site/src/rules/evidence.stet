// All that may count for or against a quarry, for claims. A ranking is proved to follow from this
// alone, and it says nothing of how thin any slab was, or of what has been sold.
import ./block { Block, Purchase }
import ./grain { Grain, Remnant, grain_in, remnants_in, without_slurry }
import ./measures { Cut }
import ./money { nearest }

pub spec data Evidence { purchase: Purchase, is_finished: Bool, grain: Grain, pieces: [Remnant] }

pub spec fn Evidence.of(block: Block) -> Evidence {
  Evidence {
    purchase: block.purchase,
    is_finished: block.ledger.uncut == 0,
    grain: grain_in(block.ledger),
    pieces: remnants_in(block.ledger),
  }
}

pub spec fn evidence_of(blocks: [Block]) -> [Evidence] { blocks.map(block => Evidence.of(block)) }

// What was paid for the stone that gives neither standard slabs nor pieces, at the block's own
// price and freight. It's in thousandths of a paisa, rounded up.
pub spec fn Evidence.waste_cost(self, standard: Cut) -> Int {
  opaque

  Purchase { price, freight, weight, size, .. } = @purchase
  paise = nearest(price.units * weight.units, 1000) + nearest(freight.units * weight.units, 1000)
  Grain { sound, cracked, misshapen, flawed, .. } = @grain
  wasted = sound - without_slurry(sound, standard) + cracked + misshapen + flawed
  (paise * 1000 * wasted).ceil_div(size.volume())
}

// A finished block is recent until `count` others, which were bought on later days, are finished.
pub spec fn Evidence.is_recent(self, among: [Evidence], count: Int) -> Bool {
  @is_finished
    and among.count(other => other.is_finished and other.purchase.bought_on > @purchase.bought_on)
      < count
}

pub spec fn recent_among(all: [Evidence], count: Int) -> [Evidence] {
  all.filter(one => one.is_recent(all, count))
}

// The finished blocks that aren't recent.
pub spec fn past_among(all: [Evidence], count: Int) -> [Evidence] {
  all.filter(one => one.is_finished and not one.is_recent(all, count))
}

// A trend compares the recent blocks with these, which are the latest of the others.
pub spec fn previous_among(all: [Evidence], count: Int) -> [Evidence] {
  recent_among(past_among(all, count), count)
}

pub spec fn are_all_before(older: [Evidence], newer: [Evidence]) -> Bool {
  every first in older {
    every second in newer { first.purchase.bought_on < second.purchase.bought_on }
  }
}

pub proof fn evidence_of_recent(blocks: [Block], count: Int) {
  spec all = evidence_of(blocks)
  claim evidence_of(blocks.filter(block => Evidence.of(block).is_recent(all, count)))
    == recent_among(all, count)

  evidence_of_some(
    blocks,
    block => Evidence.of(block).is_recent(all, count),
    one => one.is_recent(all, count),
  )
}

pub proof fn evidence_of_some(
  blocks: [Block],
  keeps: fn(Block) -> Bool,
  counts: fn(Evidence) -> Bool,
) {
  require every block in blocks { keeps(block) == counts(Evidence.of(block)) }
  claim evidence_of(blocks.filter(keeps)) == evidence_of(blocks).filter(counts)
}
