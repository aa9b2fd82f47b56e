// What a weight of stone is worth to the yard, and so what can be paid for it.
import ./grain { Grain }
import ./measures { Cut, Rupees, Tonnes, Volume }
import ./money { Paise, nearest }
import ./terms { Margin, Terms }

// `area` is the usable standard slab that the stone gives, in square centimetres.
pub data Outlook { weight: Tonnes, area: Int, sales: Rupees, pieces: Rupees, sawing: Rupees }
  where weight > 0 and area >= 0 and sales >= 0

// The square centimetres of slab that stone gives, if each takes its thickness and one cut.
spec fn face_of(stone: Int, cut: Cut) -> Int {
  nearest(stone, (cut.thickness.units + cut.kerf.units) * 10)
}

// In paise, for square centimetres at a rate for a square foot, whose side is 30.48 cm.
spec fn worth(area: Int, rate: Rupees) -> Int {
  nearest(area * rate.units * 100 * 100, 3048 * 3048)
}

// Only sound stone is sold as slabs, but cracked stone costs as much to saw.
pub spec fn Outlook.is_for(self, grain: Grain, terms: Terms) -> Bool {
  @area == face_of(grain.sound, terms.standard)
    and @sales.units == worth(@area, terms.selling_rate)
    and @sawing.units
      == worth(face_of(grain.sound + grain.cracked, terms.standard), terms.sawing_rate)
    and @pieces.units == nearest(grain.pieces * terms.piece_rate.units, 1000 * 1000 * 1000)
}

// It's given a grain and no tally, so the yard's own choice of thickness can't reach a price.
pub fn Outlook.of(grain: Grain, weight: Tonnes, terms: Terms) -> Outlook {
  claim result.weight == weight and result.is_for(grain, terms)

  area = area_from(grain.sound, terms.standard)
  sawn_area = area_from(grain.sound + grain.cracked, terms.standard)
  Outlook {
    weight,
    area,
    sales: money.price_of_area(area, terms.selling_rate),
    pieces: money.price_of_volume(grain.pieces, terms.piece_rate),
    sawing: money.price_of_area(sawn_area, terms.sawing_rate),
  }
}

fn area_from(stone: Int, standard: Cut) -> Int {
  claim result == face_of(stone, standard)

  money.scaled(stone, standard.area(), standard.bite())
}

// The outlook for a load of the same stone.
pub fn Outlook.for_load(self, weight: Tonnes) -> Outlook {
  (new, known) = (weight.units, @weight.units)
  Outlook {
    weight,
    area: money.scaled(@area, new, known),
    sales: Rupees.units(money.scaled(@sales.units, new, known)),
    pieces: Rupees.units(money.scaled(@pieces.units, new, known)),
    sawing: Rupees.units(money.scaled(@sawing.units, new, known)),
  }
}

// There's a cost unless there's no slab, and it bears `paid` paise and the sawing, less the pieces.
pub spec fn Outlook.has_cost(self, cost: Paise?, paid: Int) -> Bool {
  each_foot = cost else return @area == 0
  net = paid + @sawing.units - @pieces.units
  @area > 0 and each_foot == nearest(net * 3048 * 3048, @area * 100 * 100)
}

// What a usable square foot costs, if `paid` bought and carried the stone.
pub fn Outlook.cost_per_square_foot(self, paid: Rupees) -> Paise? {
  claim @has_cost(result, paid.units)

  if @area == 0 { return none }
  money.per_square_foot(paid + @sawing - @pieces, @area)
}

// The profit at a price for a tonne, in thousandths of a paisa so that nothing is rounded.
pub spec fn exact_profit(outlook: Outlook, price: Int, freight: Rupees) -> Int {
  (outlook.sales.units + outlook.pieces.units - outlook.sawing.units) * 1000
    - (price * 100 + freight.units) * outlook.weight.units
}

pub spec fn keeps_margin(outlook: Outlook, price: Int, freight: Rupees, margin: Margin) -> Bool {
  exact_profit(outlook, price, freight) * 100 >= outlook.sales.units * 1000 * margin
}

// The most whole rupees that a tonne is worth at the quarry. It's none if even free stone would
// miss the margin.
pub fn Outlook.ceiling(self, freight: Rupees, margin: Margin) -> Int? {
  claim (result is none) == not keeps_margin(self, 0, freight, margin)
  claim if result is some(price) {
    keeps_margin(self, price, freight, margin)
      and not keeps_margin(self, price + 1, freight, margin)
  }

  // Paying it never loses money.
  claim if result is some(price) { price >= 0 and exact_profit(self, price, freight) >= 0 }

  budget = i128(@sales.units) * (100 - margin) * 10 + i128((@pieces - @sawing).units) * 1000
  Int(try @price_within(budget, freight))
}

// Stone never becomes worth more by turning out cracked, or by giving fewer pieces.
pub proof fn cracks_never_raise_the_ceiling(
  better: Grain,
  worse: Grain,
  weight: Tonnes,
  freight: Rupees,
  terms: Terms,
) {
  require weight > 0 and worse.sound <= better.sound and worse.pieces <= better.pieces
  require worse.sound + worse.cracked >= better.sound + better.cracked
  claim if Outlook.of(better, weight, terms) returns good
      and Outlook.of(worse, weight, terms) returns bad {
    (bad.ceiling(freight, terms.margin) else -1) <= (good.ceiling(freight, terms.margin) else -1)
  }

  if Outlook.of(better, weight, terms) returns good
      and Outlook.of(worse, weight, terms) returns bad {
    pitch = (terms.standard.thickness.units + terms.standard.kerf.units) * 10
    money.nearest_keeps_order(worse.sound, better.sound, pitch)
    money.nearest_keeps_order(better.sound + better.cracked, worse.sound + worse.cracked, pitch)
    prove bad.sales <= good.sales
    prove bad.sawing >= good.sawing
    prove bad.pieces <= good.pieces
    if bad.ceiling(freight, terms.margin) is some(price) {
      prove keeps_margin(good, price, freight, terms.margin)
    }
  }
}

// Nor does it by way of its big pieces, which crack on paper as it did.
pub proof fn cracks_never_help_big_pieces(better: Grain, worse: Grain, big: Volume) {
  require big <= worse.pieces <= better.pieces and worse.sound <= better.sound
  require worse.sound + worse.cracked >= better.sound + better.cracked
  claim if better.with_pieces_sawn(big) returns good and worse.with_pieces_sawn(big) returns bad {
    bad.sound <= good.sound
      and bad.pieces <= good.pieces
      and bad.sound + bad.cracked >= good.sound + good.cracked
  }
}

// The most whole rupees for a tonne at which a usable square foot costs no more than `rival`.
pub fn Outlook.price_to_match(self, rival: Paise, freight: Rupees) -> i128? {
  if @area == 0 { return none }
  budget = money.cost_of_area(@area, rival) + (@pieces - @sawing).units
  @price_within(budget * 1000, freight)
}

// `budget` has to buy and carry all the stone, and is in thousandths of a paisa.
fn Outlook.price_within(self, budget: i128, freight: Rupees) -> i128? {
  for_stone = budget - i128(freight.units) * @weight.units
  if for_stone < 0 { return none }
  for_stone / (i128(@weight.units) * 100)
}

pub type Quote = Int where 0 <= it <= 1_000_000, "Enter whole rupees, from 0 to 10,00,000."
pub type Verdict = worth_buying | thin_margin | loses_money

pub fn Outlook.judge(self, price: Quote, freight: Rupees, margin: Margin) -> Verdict {
  claim (result == :worth_buying) == keeps_margin(self, price, freight, margin)
  claim (result == :loses_money) == (exact_profit(self, price, freight) < 0)

  if @ceiling(freight, margin) is some(ceiling) and price <= ceiling { return :worth_buying }
  if @ceiling(freight, 0) is some(limit) and price <= limit { return :thin_margin }
  :loses_money
}
