// Gathers blocks by quarry, and judges each quarry on what its recent ones gave.
import unicode
import ./block { Block, Purchase }
import ./evidence {
  Evidence, are_all_before, evidence_of, evidence_of_some, past_among, previous_among, recent_among,
}
import ./lot { Lot }
import ./measures { Cut, Rupees }
import ./money { Paise, nearest }
import ./recency { Groups, is_oldest_first, older_are_past }
import ./tally { Percent }
import ./terms { Terms }

part proofs/quarry

pub data Assessment {
  lot: Lot,
  quality: Percent,
  change: Percent?,    // In points of quality, since the finished blocks just before these.
  price_paid: Rupees,  // For a tonne, at the quarry.
  cost: Paise?,        // For a usable square foot. It's none if there were no good slabs.
  ceiling: Int?,
  waste: i128,  // The whole rupees that were paid for waste, for each tonne bought.
}

pub fn Assessment.is_overpriced(self) -> Bool { @price_paid > Rupees(@ceiling else return true) }

// `blocks` has the oldest first, and `freight` is what the newest cost to carry, for a tonne.
pub data Quarry { key name: Text, blocks: List<Block>, freight: Rupees, assessment: Assessment? }

// Of blocks that were bought on one day, the newest has the highest mark, so B-10 follows B-9. If
// a backup has a mark twice, it's the one with the dearer freight, which gives the safer price.
spec fn is_newer(a: Purchase, b: Purchase) -> Bool {
  (a.bought_on, a.mark.size, a.mark[..], a.freight.units)
    > (b.bought_on, b.mark.size, b.mark[..], b.freight.units)
}

pub spec fn is_newest_freight(freight: Rupees, all: [Evidence]) -> Bool {
  any newest in all {
    newest.purchase.freight == freight
      and every other in all { not is_newer(other.purchase, newest.purchase) }
  }
}

pub spec fn Quarry.follows_its_blocks(self, terms: Terms) -> Bool {
  not @blocks.is_empty()
    and is_oldest_first(@blocks)
    and @name == @blocks[0].purchase.quarry
    and is_newest_freight(@freight, evidence_of(@blocks))
    and is_assessed(@assessment, evidence_of(@blocks), @freight, terms)
}

fn Quarry.of(take blocks: List<Block>, terms: Terms) -> Quarry {
  require not blocks.is_empty()
  claim is_permutation(result.blocks, old blocks)
  claim result.follows_its_blocks(terms)

  blocks.sort_by(
    block => (
      block.purchase.bought_on,
      block.purchase.mark.size,
      block.purchase.mark[..],
      block.purchase.freight.units,
    )
  )
  (name, freight) = (blocks[0].purchase.quarry, blocks[blocks.size - 1].purchase.freight)
  proof last_is_newest(blocks)
  assessment = assess(blocks, freight, terms)
  Quarry { name, blocks, freight, assessment }
}

// Whether these are the findings on a quarry whose blocks gave `all`. Every figure comes from the
// total of the recent ones, and only `change` looks further back.
pub spec fn is_assessed(
  assessment: Assessment?,
  all: [Evidence],
  freight: Rupees,
  terms: Terms,
) -> Bool {
  found = assessment else return all.all(one => not one.is_finished)
  lot = found.lot
  all.any(one => one.is_finished)
    and lot.is_total_of(recent_among(all, terms.recent_blocks), terms.standard)
    and lot.has_quality(found.quality.units)
    and found.price_paid.units == nearest(lot.stone_cost.units * 1000, lot.weight.units)
    and found.cost == lot.cost_per_square_foot(terms)
    and found.ceiling == lot.ceiling(freight, terms)
    and found.waste == nearest(lot.waste_cost, lot.weight.units * 100)
    and is_change(found.change, found.quality, previous_among(all, terms.recent_blocks), terms)
}

spec fn is_change(change: Percent?, now: Percent, previous: [Evidence], terms: Terms) -> Bool {
  opaque

  points = change else return previous.is_empty()
  not previous.is_empty() and any before: Lot {
    before.is_total_of(previous, terms.standard) and before.has_quality(now.units - points.units)
  }
}

// Once a quarry has enough blocks for both of the groups that its trend compares, no number of
// older ones changes the trend, or any other figure.
pub proof fn older_blocks_change_nothing(
  older: [Evidence],
  newer: [Evidence],
  found: Assessment?,
  freight: Rupees,
  terms: Terms,
) {
  spec count = terms.recent_blocks

  require are_all_before(older, newer) and past_among(newer, count).size >= count

  claim is_assessed(found, older + newer, freight, terms)
    == is_assessed(found, newer, freight, terms)

  older_are_past(older, newer, count)
  older_are_past(older.filter(one => one.is_finished), past_among(newer, count), count)
}

fn assess(blocks: [Block], freight: Rupees, terms: Terms) -> Assessment? {
  proved require is_oldest_first(blocks)
  claim is_assessed(result, evidence_of(blocks), freight, terms)

  Groups { recent, previous } = Groups.of(blocks, terms.recent_blocks)
  if recent.is_empty() { return none }
  lot = Lot.of(recent, terms.standard)
  prove lot.is_total_of(recent_among(evidence_of(blocks), terms.recent_blocks), terms.standard)
  prove evidence_of(blocks).any(one => one.is_finished)
  quality = lot.grain.quality()
  Assessment {
    lot,
    quality,
    change: change_since(previous, quality, terms),
    price_paid: money.per_tonne(lot.stone_cost, lot.weight),
    cost: lot.cost_per_square_foot(terms),
    ceiling: lot.ceiling(freight, terms),
    waste: money.wide_scaled(lot.waste_cost, 1, lot.weight.units * 100),
  }
}

fn change_since(previous: [Block], now: Percent, terms: Terms) -> Percent? {
  claim is_change(result, now, evidence_of(previous), terms)

  if previous.is_empty() { return none }
  now - Lot.of(previous, terms.standard).grain.quality()
}

pub fn Quarry.cost(self) -> Paise? { (try @assessment).cost }

pub fn Quarry.is_named(self, name: Str) -> Bool {
  unicode.name_key(@name) == unicode.name_key(name)
}

pub spec fn Quarry.should_have(self, block: Block) -> Bool {
  unicode.name_key(block.purchase.quarry) == unicode.name_key(@name)
}

// Every block is under the one quarry that has its name, once, and under no other.
pub spec fn share_out(quarries: [Quarry], blocks: [Block]) -> Bool {
  (every block in blocks {
    any quarry in quarries { quarry.should_have(block) }
  })
    and quarries.all_distinct(quarry => unicode.name_key(quarry.name))
    and every quarry in quarries {
      is_permutation(quarry.blocks, blocks.filter(block => quarry.should_have(block)))
    }
}

fn gather(blocks: [Block], terms: Terms) -> List<Quarry> {
  claim every quarry in result { quarry.follows_its_blocks(terms) }
  claim share_out(result, blocks)

  groups = blocks.group_by(block => unicode.name_key(block.purchase.quarry))
  quarries = groups.values().map(group => Quarry.of(group, terms))
  proof groups_share_out_blocks(blocks, groups, quarries)
  quarries
}

// Every quarry, from the cheapest for a usable slab. Those that have no such cost come last.
pub fn rank(blocks: [Block], terms: Terms) -> List<Quarry> {
  claim every i in 1..result.size {
    if result[i].assessment is some(Assessment { cost: some(later), .. }) {
      result[i - 1].assessment is some(Assessment { cost: some(earlier), .. }) and earlier <= later
    }
  }

  claim share_out(result, blocks)
  claim every quarry in result { quarry.follows_its_blocks(terms) }

  var quarries = gather(blocks, terms)
  spec unsorted = quarries
  quarries.sort_by(quarry => quarry.name[..])
  quarries.sort_by(quarry => (quarry.cost() is none, quarry.cost() else 0))
  proof findings_survive_sorting(unsorted, quarries, terms)
  quarries
}

// Whether the quarry at `at` is judged, and wastes more than every other that is, and one other is.
spec fn wastes_most(quarries: [Quarry], at: Int) -> Bool {
  found = quarries.get(at)?.assessment else return false
  (any i, other in quarries { i != at and other.assessment is not none })
    and every i, other in quarries {
      if i != at and other.assessment is some(theirs) { theirs.waste < found.waste }
    }
}

// Its place in the list. Figures are compared as they're shown, in whole rupees.
pub fn most_wasteful(quarries: [Quarry]) -> Int? {
  claim every at: Int { (result == at) == wastes_most(quarries, at) }

  figures = quarries.map(quarry => quarry.assessment?.waste)
  highest = try figures.filter_map(figure => figure).max()
  if figures.count(figure => figure is not none) < 2 { return none }
  if figures.count(figure => figure == highest) > 1 { return none }
  figures.find(highest)
}

pub spec fn have_same_findings(a: [Quarry], b: [Quarry]) -> Bool {
  every first in a {
    every second in b {
      if first.is_named(second.name) returns true {
        first.freight == second.freight and first.assessment == second.assessment
      }
    }
  }
}

// Nothing about a block counts but its purchase, its grain, its pieces and whether it's finished.
pub proof fn same_evidence_gives_same_findings(a: [Block], b: [Block], terms: Terms) {
  require evidence_of(a) == evidence_of(b)
  claim if rank(a, terms) returns first and rank(b, terms) returns second {
    have_same_findings(first, second)
  }

  if rank(a, terms) returns ours and rank(b, terms) returns others {
    prove every first in ours {
      every second in others {
        if first.is_named(second.name) returns true {
          first.freight == second.freight and first.assessment == second.assessment
        }
      }
    } by {
      prove is_permutation(first.blocks, a.filter(block => first.should_have(block)))
      prove first.follows_its_blocks(terms)
      same_quarry_has_same_findings(a, b, first, second, terms)
    }
  }
}

// What a quarry seems to cost, for a tonne, and what it does cost, for a usable square foot.
pub data Offer { key name: Text, price: Rupees, cost: Paise }

pub fn Quarry.offer(self) -> Offer? {
  Offer { name: @name, price: (try @assessment).price_paid, cost: try @cost() }
}
