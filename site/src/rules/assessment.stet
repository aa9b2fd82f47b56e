// Judges a quarry on what its recent blocks gave.
import ./block { Block }
import ./evidence {
  Evidence, are_all_before, evidence_of, past_among, previous_among, recent_among,
}
import ./lot { Lot }
import ./measures { Cut, Rupees }
import ./money { Paise, nearest }
import ./recency { Groups, is_oldest_first, older_are_past }
import ./tally { Percent }
import ./terms { Terms }

part proofs/assessment

pub data Assessment {
  lot: Lot,
  quality: Percent,
  change: Percent?,    // In points of quality, since the finished blocks just before these.
  price_paid: Rupees,  // For a tonne, at the quarry.
  cost: Paise?,        // For a usable square foot. It's none if there were no good slabs.
  ceiling: Int?,
  waste: i128,  // The whole rupees that were paid for waste, for each tonne bought.
}

pub fn Assessment.is_overpriced(self) -> Bool { @price_paid > Rupees(@ceiling else return true) }

// Whether these are the findings on a quarry whose blocks gave `all`. Every figure comes from the
// total of the recent ones, and only `change` looks further back.
pub spec fn is_assessed(
  assessment: Assessment?,
  all: [Evidence],
  freight: Rupees,
  terms: Terms,
) -> Bool {
  found = assessment else return all.all(one => not one.is_finished)
  lot = found.lot
  all.any(one => one.is_finished)
    and lot.is_total_of(recent_among(all, terms.recent_blocks), terms.standard)
    and lot.has_quality(found.quality.units)
    and found.price_paid.units == nearest(lot.stone_cost.units * 1000, lot.weight.units)
    and found.cost == lot.cost_per_square_foot(terms)
    and found.ceiling == lot.ceiling(freight, terms)
    and found.waste == nearest(lot.waste_cost, lot.weight.units * 100)
    and is_change(found.change, found.quality, previous_among(all, terms.recent_blocks), terms)
}

spec fn is_change(change: Percent?, now: Percent, previous: [Evidence], terms: Terms) -> Bool {
  opaque

  points = change else return previous.is_empty()
  not previous.is_empty() and any before: Lot {
    before.is_total_of(previous, terms.standard) and before.has_quality(now.units - points.units)
  }
}

internal fn assess(blocks: [Block], freight: Rupees, terms: Terms) -> Assessment? {
  proved require is_oldest_first(blocks)
  claim is_assessed(result, evidence_of(blocks), freight, terms)

  Groups { recent, previous } = Groups.of(blocks, terms.recent_blocks)
  if recent.is_empty() { return none }
  lot = Lot.of(recent, terms.standard)
  prove lot.is_total_of(recent_among(evidence_of(blocks), terms.recent_blocks), terms.standard)
  prove evidence_of(blocks).any(one => one.is_finished)
  quality = lot.grain.quality()
  Assessment {
    lot,
    quality,
    change: change_since(previous, quality, terms),
    price_paid: money.per_tonne(lot.stone_cost, lot.weight),
    cost: lot.cost_per_square_foot(terms),
    ceiling: lot.ceiling(freight, terms),
    waste: money.wide_scaled(lot.waste_cost, 1, lot.weight.units * 100),
  }
}

fn change_since(previous: [Block], now: Percent, terms: Terms) -> Percent? {
  claim is_change(result, now, evidence_of(previous), terms)

  if previous.is_empty() { return none }
  now - Lot.of(previous, terms.standard).grain.quality()
}

// Once a quarry has enough blocks for both of the groups that its trend compares, no number of
// older ones changes the trend, or any other figure.
pub proof fn older_blocks_change_nothing(
  older: [Evidence],
  newer: [Evidence],
  found: Assessment?,
  freight: Rupees,
  terms: Terms,
) {
  spec count = terms.recent_blocks

  require are_all_before(older, newer) and past_among(newer, count).size >= count

  claim is_assessed(found, older + newer, freight, terms)
    == is_assessed(found, newer, freight, terms)

  older_are_past(older, newer, count)
  older_are_past(older.filter(one => one.is_finished), past_among(newer, count), count)
}
