// One quarry: its blocks, its name and freight, and what was found of its stone.
import unicode
import ./assessment { Assessment, assess, is_assessed }
import ./block { Block, Purchase }
import ./evidence { Evidence, evidence_of }
import ./measures { Rupees }
import ./money { Paise }
import ./recency { is_oldest_first }
import ./terms { Terms }

// `blocks` has the oldest first, and `freight` is what the newest cost to carry, for a tonne.
pub data Quarry { key name: Text, blocks: List<Block>, freight: Rupees, assessment: Assessment? }

// Of blocks that were bought on one day, the newest has the highest mark, so B-10 follows B-9. If
// a backup has a mark twice, it's the one with the dearer freight, which gives the safer price.
spec fn is_newer(a: Purchase, b: Purchase) -> Bool {
  (a.bought_on, a.mark.size, a.mark[..], a.freight.units)
    > (b.bought_on, b.mark.size, b.mark[..], b.freight.units)
}

pub spec fn is_newest_freight(freight: Rupees, all: [Evidence]) -> Bool {
  any newest in all {
    newest.purchase.freight == freight
      and every other in all { not is_newer(other.purchase, newest.purchase) }
  }
}

pub spec fn Quarry.follows_its_blocks(self, terms: Terms) -> Bool {
  not @blocks.is_empty()
    and is_oldest_first(@blocks)
    and @name == @blocks[0].purchase.quarry
    and is_newest_freight(@freight, evidence_of(@blocks))
    and is_assessed(@assessment, evidence_of(@blocks), @freight, terms)
}

internal fn Quarry.of(take blocks: List<Block>, terms: Terms) -> Quarry {
  require not blocks.is_empty()
  claim is_permutation(result.blocks, old blocks)
  claim result.follows_its_blocks(terms)

  blocks.sort_by(
    block => (
      block.purchase.bought_on,
      block.purchase.mark.size,
      block.purchase.mark[..],
      block.purchase.freight.units,
    )
  )
  (name, freight) = (blocks[0].purchase.quarry, blocks[blocks.size - 1].purchase.freight)
  proof last_is_newest(blocks)
  assessment = assess(blocks, freight, terms)
  Quarry { name, blocks, freight, assessment }
}

proof fn last_is_newest(blocks: [Block]) {
  spec last = blocks.size - 1

  require blocks.size > 0
  require every block in blocks { not is_newer(block.purchase, blocks[last].purchase) }

  claim is_newest_freight(blocks[last].purchase.freight, evidence_of(blocks))

  newest = Evidence.of(blocks[last])
  prove evidence_of(blocks)[last] == newest
}

pub fn Quarry.cost(self) -> Paise? { (try @assessment).cost }

pub fn Quarry.is_named(self, name: Str) -> Bool {
  unicode.name_key(@name) == unicode.name_key(name)
}

pub spec fn Quarry.should_have(self, block: Block) -> Bool {
  unicode.name_key(block.purchase.quarry) == unicode.name_key(@name)
}

// What a quarry seems to cost, for a tonne, and what it does cost, for a usable square foot.
pub data Offer { key name: Text, price: Rupees, cost: Paise }

pub fn Quarry.offer(self) -> Offer? {
  Offer { name: @name, price: (try @assessment).price_paid, cost: try @cost() }
}
