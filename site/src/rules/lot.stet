// The totals of some blocks, and the prices that follow from them. A lot may be a quarry's recent
// blocks, one day's delivery or a single block.
import ./block { Block }
import ./evidence { Evidence, evidence_of }
import ./grain { Grain, big_pieces, big_stone_in, remnants }
import ./measures { Cut, Rupees, Tonnes, Volume }
import ./money { Paise, nearest }
import ./outlook { Outlook, keeps_margin }
import ./tally { Percent }
import ./terms { Terms }

// Some blocks taken together, so that a large one counts for more than a small one.
pub data Lot {
  count: Int = 0,
  grain: Grain = Grain {},
  big_pieces: Volume = 0,  // As much of the grain's pieces as could give standard slabs.
  weight: Tonnes = 0,
  stone_cost: Rupees = 0,
  freight_cost: Rupees = 0,
  waste_cost: i128 = 0,  // In thousandths of a paisa.
}

pub spec fn Lot.is_total_of(self, all: [Evidence], standard: Cut) -> Bool {
  @count == all.size
    and @grain.sound == all.sum(one => one.grain.sound)
    and @grain.cracked == all.sum(one => one.grain.cracked)
    and @grain.pieces == all.sum(one => one.grain.pieces)
    and @grain.misshapen == all.sum(one => one.grain.misshapen)
    and @grain.flawed == all.sum(one => one.grain.flawed)
    and @big_pieces == all.sum(one => big_stone_in(one.pieces, standard))
    and @weight.units == all.sum(one => one.purchase.weight.units)
    and @stone_cost.units
      == all.sum(one => nearest(one.purchase.price.units * one.purchase.weight.units, 1000))
    and @freight_cost.units
      == all.sum(one => nearest(one.purchase.freight.units * one.purchase.weight.units, 1000))
    and @waste_cost == all.sum(one => one.waste_cost(standard))
}

pub fn Lot.of(blocks: [Block], standard: Cut) -> Lot {
  claim result.is_total_of(evidence_of(blocks), standard)

  var lot = Lot {}
  for i, block in blocks {
    invariant lot.is_total_of(evidence_of(blocks[..i]), standard)

    lot.count += 1
    lot.grain = lot.grain.plus(Grain.of(block.ledger))
    lot.big_pieces += big_pieces(remnants(block.ledger), standard)
    lot.weight += block.purchase.weight
    lot.stone_cost += block.purchase.stone_cost()
    lot.freight_cost += block.purchase.freight_cost()
    lot.waste_cost += waste_cost(block, standard)
    prove evidence_of(blocks[..i + 1]) == evidence_of(blocks[..i]) + [Evidence.of(block)]
    prove lot.waste_cost == evidence_of(blocks[..i + 1]).sum(one => one.waste_cost(standard))
  }

  lot
}

// It goes by the block's grain, so thin slabs and the yard's losses can't reach it. Rounding up
// keeps a total that comes to just half a rupee a tonne from falling short of that.
fn waste_cost(block: Block, standard: Cut) -> Int {
  claim result == Evidence.of(block).waste_cost(standard)

  // A quarry is never charged for more than its stone cost.
  claim 0 <= result <= block.purchase.delivered_cost().units * 1000

  wasted = Grain.of(block.ledger).resawn(standard).waste()
  money.share_rounded_up(
    block.purchase.delivered_cost().units * 1000,
    wasted,
    block.purchase.size.volume(),
  )
}

pub spec fn Lot.has_quality(self, tenths: Int) -> Bool {
  @grain.total() > 0 and @grain.quality() returns _ and @grain.quality().units == tenths
}

pub fn Lot.outlook(self, terms: Terms) -> Outlook {
  claim result.weight == @weight and result.is_for(@grain.with_pieces_sawn(@big_pieces), terms)

  Outlook.of(@grain.with_pieces_sawn(@big_pieces), @weight, terms)
}

pub fn Lot.cost_per_square_foot(self, terms: Terms) -> Paise? {
  claim @outlook(terms).has_cost(result, @stone_cost.units + @freight_cost.units)

  @outlook(terms).cost_per_square_foot(@stone_cost + @freight_cost)
}

pub fn Lot.ceiling(self, freight: Rupees, terms: Terms) -> Int? {
  spec highest = result else -1
  claim result is none
    or (highest >= 0 and keeps_margin(@outlook(terms), highest, freight, terms.margin))
  claim not keeps_margin(@outlook(terms), highest + 1, freight, terms.margin)

  @outlook(terms).ceiling(freight, terms.margin)
}

// What one block came to by itself. The cost is for a usable square foot, and is none if it gave no
// slab.
pub data Outturn { quality: Percent, cost: Paise? }

// It's none until the block is finished.
pub fn Outturn.of(block: Block, terms: Terms) -> Outturn? {
  if block.stage() != :finished { return none }
  lot = Lot.of([block], terms.standard)
  Outturn { quality: lot.grain.quality(), cost: lot.cost_per_square_foot(terms) }
}
