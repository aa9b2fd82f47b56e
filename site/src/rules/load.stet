// Advice on a load that a quarry is offering.
import ./block { Block }
import ./measures { Price, Rupees, Thickness, Tonnes }
import ./money
import ./outlook { Outlook, Quote, Verdict }
import ./quarry { Lot, Quarry, recent }
import ./terms { Terms }

pub type Tonnage = Int where 1 <= it <= 1000, "Enter whole tonnes, from 1 to 1000."

// The price and the freight are for a tonne.
pub data Load { price: Quote, weight: Tonnage, freight: Price }

// The money is in whole rupees, so that the sum that's shown adds up.
pub data Forecast { slabs: Int, sales: Int, pieces: Int, stone: Int, freight: Int, sawing: Int }

pub fn Forecast.profit(self) -> Int { @sales + @pieces - @stone - @freight - @sawing }

// The prices are the most to pay for a tonne, and are none if even free stone wouldn't do.
pub data Advice {
  ceiling: Int?,
  break_even: Int?,
  cautious: Int?,  // The ceiling, if the load is all like the worst of the recent blocks.
  verdict: Verdict,
  forecast: Forecast,
}

// It's none until one of the quarry's blocks is finished.
pub fn advise(quarry: Quarry, load: Load, terms: Terms) -> Advice? {
  judged = recent(quarry.blocks, terms.recent_blocks)
  each_alone =
    judged.map(block => Lot.of([block]).outlook(terms).ceiling(load.freight, terms.margin))
  cautious = try each_alone.min_by(ceiling => ceiling else -1)
  outlook = Lot.of(judged).outlook(terms)
  Advice {
    ceiling: outlook.ceiling(load.freight, terms.margin),
    break_even: outlook.ceiling(load.freight, 0),
    cautious,
    verdict: outlook.judge(load.price, load.freight, terms.margin),
    forecast: forecast(outlook.for_load(Tonnes(load.weight)), load, terms),
  }
}

fn forecast(outlook: Outlook, load: Load, terms: Terms) -> Forecast {
  Forecast {
    slabs: money.scaled(outlook.area, 1, terms.standard.area()),
    sales: outlook.sales.to_int(:half_up),
    pieces: outlook.pieces.to_int(:half_up),
    stone: money.price_of_weight(outlook.weight, Rupees(load.price)).to_int(:half_up),
    freight: money.price_of_weight(outlook.weight, load.freight).to_int(:half_up),
    sawing: outlook.sawing.to_int(:half_up),
  }
}

// The rate for a square foot in the latest sale of slabs this thick.
pub fn latest_rate(blocks: [Block], thickness: Thickness) -> Rupees? {
  sales = blocks.flat_map(block => block.entries.filter_map(entry => {
    :slabs_sold(sale) = entry.work else return none
    if block.batch(sale.batch).sawing.cut.thickness != thickness { return none }
    (entry.day, sale.rate)
  }))

  (try sales.sorted_by(sale => sale.0).last()).1
}
