// What a weight of stone is worth to the yard, and so what can be paid for it.
import ./grain { Grain }
import ./measures { Cut, Rupees, Tonnes }
import ./money
import ./terms { Margin, Terms }

// `area` is the usable standard slab that the stone gives, in square centimetres.
pub data Outlook { weight: Tonnes, area: Int, sales: Rupees, pieces: Rupees, sawing: Rupees }
  where weight > 0 and area >= 0 and sales >= 0

// It's given a grain and no tally, so the yard's own choice of thickness can't reach a price.
pub fn Outlook.of(grain: Grain, weight: Tonnes, terms: Terms) -> Outlook {
  area = area_from(grain.sound, terms.standard)
  sawn_area = area_from(grain.sound + grain.cracked, terms.standard)
  Outlook {
    weight,
    area,
    sales: money.price_of_area(area, terms.selling_rate),
    pieces: money.price_of_volume(grain.pieces, terms.piece_rate),
    sawing: money.price_of_area(sawn_area, terms.sawing_rate),
  }
}

fn area_from(stone: Int, standard: Cut) -> Int {
  money.scaled(stone, standard.area(), standard.bite())
}

// The outlook for a load of the same stone.
pub fn Outlook.for_load(self, weight: Tonnes) -> Outlook {
  (new, known) = (weight.units, @weight.units)
  Outlook {
    weight,
    area: money.scaled(@area, new, known),
    sales: Rupees.units(money.scaled(@sales.units, new, known)),
    pieces: Rupees.units(money.scaled(@pieces.units, new, known)),
    sawing: Rupees.units(money.scaled(@sawing.units, new, known)),
  }
}

// What a usable square foot costs, if `paid` bought and carried the stone.
pub fn Outlook.cost_per_square_foot(self, paid: Rupees) -> Rupees? {
  if @area == 0 { return none }
  money.per_square_foot(paid + @sawing - @pieces, @area)
}

// The profit at a price for a tonne, in thousandths of a paisa so that nothing is rounded.
spec fn exact_profit(outlook: Outlook, price: Int, freight: Rupees) -> Int {
  (outlook.sales.units + outlook.pieces.units - outlook.sawing.units) * 1000
    - (price * 100 + freight.units) * outlook.weight.units
}

spec fn keeps_margin(outlook: Outlook, price: Int, freight: Rupees, margin: Margin) -> Bool {
  exact_profit(outlook, price, freight) * 100 >= outlook.sales.units * 1000 * margin
}

// The most whole rupees that a tonne is worth at the quarry. It's none if even free stone would
// miss the margin.
pub fn Outlook.ceiling(self, freight: Rupees, margin: Margin) -> Int? {
  claim (result is none) == not keeps_margin(self, 0, freight, margin)
  claim if result is some(price) {
    keeps_margin(self, price, freight, margin)
      and not keeps_margin(self, price + 1, freight, margin)
  }

  // Paying it never loses money.
  claim if result is some(price) { price >= 0 and exact_profit(self, price, freight) >= 0 }

  budget = i128(@sales.units) * (100 - margin) * 10 + i128((@pieces - @sawing).units) * 1000
  @price_within(budget, freight)
}

// The most whole rupees for a tonne at which a usable square foot costs no more than `rival`.
pub fn Outlook.price_to_match(self, rival: Rupees, freight: Rupees) -> Int? {
  if @area == 0 { return none }
  budget = money.price_of_area(@area, rival) + @pieces - @sawing
  @price_within(i128(budget.units) * 1000, freight)
}

// `budget` has to buy and carry all the stone, and is in thousandths of a paisa.
fn Outlook.price_within(self, budget: i128, freight: Rupees) -> Int? {
  for_stone = budget - i128(freight.units) * @weight.units
  if for_stone < 0 { return none }
  Int(for_stone / (i128(@weight.units) * 100))
}

pub type Quote = Int where 0 <= it <= 1_000_000, "Enter whole rupees, from 0 to 10,00,000."
pub type Verdict = worth_buying | thin_margin | loses_money

pub fn Outlook.judge(self, price: Quote, freight: Rupees, margin: Margin) -> Verdict {
  claim (result == :worth_buying) == keeps_margin(self, price, freight, margin)
  claim (result == :loses_money) == (exact_profit(self, price, freight) < 0)

  if @ceiling(freight, margin) is some(ceiling) and price <= ceiling { return :worth_buying }
  if @ceiling(freight, 0) is some(limit) and price <= limit { return :thin_margin }
  :loses_money
}
