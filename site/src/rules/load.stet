// Advice on a load that a quarry is offering.
import ./block { Block }
import ./evidence { evidence_of, evidence_of_recent, recent_among }
import ./lot { Lot }
import ./measures { Price, Rupees, Thickness, Tonnes }
import ./money
import ./outlook { Outlook, Quote, Verdict, exact_profit }
import ./quarry { Quarry }
import ./recency { recent }
import ./terms { Terms }

pub type Tonnage = Int where 1 <= it <= 1000, "Enter whole tonnes, from 1 to 1000."

// The price and the freight are for a tonne.
pub data Load { price: Quote, weight: Tonnage, freight: Price }

// The money is in whole rupees, so that the sum that's shown adds up.
pub data Forecast { slabs: Int, sales: Int, pieces: Int, stone: Int, freight: Int, sawing: Int }

pub fn Forecast.profit(self) -> Int { @sales + @pieces - @stone - @freight - @sawing }

pub table Balance | label: Str {
  profit          | "Profit"
  loss            | "Loss"
  even            | "About even"
}

// Four of its lines are rounded, which can move their sum by two rupees.
pub fn Forecast.balance(self) -> Balance {
  claim (result == :even) == (-2 <= @profit() <= 2)

  if -2 <= @profit() <= 2 { return :even }
  if @profit() < 0 { :loss } else { :profit }
}

// The prices are the most to pay for a tonne, and are none if even free stone wouldn't do.
pub data Advice {
  ceiling: Int?,
  break_even: Int?,
  cautious: Int?,  // The ceiling, if the load is all like the worst of the recent blocks.
  verdict: Verdict,
  forecast: Forecast,
}

// It's none until one of the quarry's blocks is finished.
pub fn advise(quarry: Quarry, load: Load, terms: Terms) -> Advice? {
  // At a quarry's own freight and the yard's own terms, the ceiling is the one on its card.
  claim if quarry.follows_its_blocks(terms) and load.freight == quarry.freight {
    match quarry.assessment {
      some(found) => result is some(advice) and advice.ceiling == found.ceiling
      none => result is none
    }
  }

  // At any other freight or rate, it still comes from the same stone.
  claim if result is some(advice)
      and quarry.assessment is some(found)
      and found.lot.is_total_of(
        recent_among(evidence_of(quarry.blocks), terms.recent_blocks),
        terms.standard,
      ) {
    advice.ceiling == found.lot.ceiling(load.freight, terms)
  }

  // The verdict agrees with the prices that are shown beside it.
  claim if result is some(advice) {
    (advice.verdict == :worth_buying) == (load.price <= (advice.ceiling else -1))
      and (advice.verdict == :loses_money) == (load.price > (advice.break_even else -1))
  }

  // Nor does the forecast ever contradict it.
  claim if result is some(advice) and advice.forecast.balance() returns balance {
    (balance != :profit or advice.verdict != :loses_money)
      and (balance != :loss or advice.verdict == :loses_money)
  }

  judged = recent(quarry.blocks, terms.recent_blocks)
  proof evidence_of_recent(quarry.blocks, terms.recent_blocks)
  each_alone = judged.map(block => Lot.of([block], terms.standard).ceiling(load.freight, terms))
  cautious = try each_alone.min_by(ceiling => ceiling else -1)
  lot = Lot.of(judged, terms.standard)
  prove if quarry.assessment is some(found)
      and found.lot.is_total_of(evidence_of(judged), terms.standard) {
    found.lot == lot
  }

  outlook = lot.outlook(terms)
  Advice {
    ceiling: lot.ceiling(load.freight, terms),
    break_even: outlook.ceiling(load.freight, 0),
    cautious,
    verdict: outlook.judge(load.price, load.freight, terms.margin),
    forecast: forecast(outlook, load, terms),
  }
}

// `known` is the outlook for the stone that has been sawn.
fn forecast(known: Outlook, load: Load, terms: Terms) -> Forecast {
  spec exact = exact_profit(known, load.price, load.freight)
  spec profit = result.sales + result.pieces - result.stone - result.freight - result.sawing
  claim (profit <= 2 or exact > 0) and (profit >= -2 or exact < 0)

  outlook = known.for_load(Tonnes(load.weight))
  found = Forecast {
    slabs: money.scaled(outlook.area, 1, terms.standard.area()),
    sales: outlook.sales.to_int(:half_up),
    pieces: outlook.pieces.to_int(:half_up),
    stone: money.price_of_weight(outlook.weight, Rupees(load.price)).to_int(:half_up),
    freight: money.price_of_weight(outlook.weight, load.freight).to_int(:half_up),
    sawing: outlook.sawing.to_int(:half_up),
  }

  // In paise, before the lines are rounded to rupees.
  spec paise = outlook.sales.units
    + outlook.pieces.units
    - outlook.sawing.units
    - (load.price * 100 + load.freight.units) * load.weight
  prove (
    (found.sales + found.pieces - found.stone - found.freight - found.sawing) * 100 - paise
  ).abs() <= 200
  prove (paise * known.weight.units - exact * load.weight).abs() <= 2 * known.weight.units
  prove paise <= 2 or exact * load.weight > 0
  prove paise >= -2 or exact * load.weight < 0
  found
}

// The rate for a square foot in the latest sale of slabs this thick.
pub fn latest_rate(blocks: [Block], thickness: Thickness) -> Rupees? {
  sales = blocks.flat_map(block => block.entries.filter_map(entry => {
    :slabs_sold(sale) = entry.work else return none
    if block.batch(sale.batch).cut.thickness != thickness { return none }
    (entry.day, sale.rate)
  }))

  (try sales.sorted_by(sale => sale.0).last()).1
}
