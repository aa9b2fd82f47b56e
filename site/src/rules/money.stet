// Turns weights and areas into rupees.
import ./measures { Rupees, Tonnes }

// A square foot is exactly 929.0304 square centimetres.
const square_centimetres_in_10_000_square_feet = 9_290_304

pub type SquareFeet = Decimal(1)

// A slab's cost is too large for Rupees if a great deal of stone gave next to no slab.
pub type Paise = i128

// The whole number that's nearest to a fraction. A half goes up.
pub spec fn nearest(top: Int, bottom: Int) -> Int {
  claim if bottom > 0 { -bottom < 2 * (result * bottom - top) <= bottom }

  if bottom > 0 { (2 * top + bottom).floor_div(2 * bottom) } else { 0 }
}

pub proof fn nearest_keeps_order(less: Int, more: Int, bottom: Int) {
  require less <= more
  claim nearest(less, bottom) <= nearest(more, bottom)
}

// Returns `value` × `times` ÷ `over`, to the nearest whole number.
pub fn scaled(value: Int, times: Int, over: Int) -> Int {
  require over > 0
  claim result == nearest(value * times, over)

  Int(wide_scaled(value, times, over))
}

pub fn wide_scaled(value: i128, times: i128, over: i128) -> i128 {
  require over > 0
  claim result == nearest(value * times, over)

  (value * times * 2 + over).floor_div(over * 2)
}

pub fn share_rounded_up(amount: Int, part: Int, whole: Int) -> Int {
  require amount >= 0 and 0 <= part <= whole and whole > 0
  claim result == (amount * part).ceil_div(whole) and 0 <= result <= amount

  Int((i128(amount) * part + whole - 1) / whole)
}

// Areas are in square centimetres, here and below.
pub fn square_feet(area: Int) -> SquareFeet {
  SquareFeet.units(scaled(area, 100_000, square_centimetres_in_10_000_square_feet))
}

pub fn price_of_area(area: Int, per_square_foot: Rupees) -> Rupees {
  Rupees.units(
    scaled(area, per_square_foot.units * 10_000, square_centimetres_in_10_000_square_feet)
  )
}

// The same for a cost. It divides before it multiplies again, to stay in range.
pub fn cost_of_area(area: Int, per_square_foot: Paise) -> Paise {
  claim result == nearest(area * per_square_foot * 10_000, square_centimetres_in_10_000_square_feet)

  (top, bottom) = (per_square_foot * area, square_centimetres_in_10_000_square_feet)
  top.floor_div(bottom) * 10_000 + scaled(Int(top.floor_mod(bottom)), 10_000, bottom)
}

pub fn per_square_foot(amount: Rupees, area: Int) -> Paise {
  wide_scaled(amount.units, square_centimetres_in_10_000_square_feet, i128(area) * 10_000)
}

pub fn price_of_weight(weight: Tonnes, per_tonne: Rupees) -> Rupees {
  Rupees.units(scaled(per_tonne.units, weight.units, 1000))
}

pub fn per_tonne(amount: Rupees, weight: Tonnes) -> Rupees {
  Rupees.units(scaled(amount.units, 1000, weight.units))
}

pub fn price_of_volume(volume: Int, per_cubic_metre: Rupees) -> Rupees {
  Rupees.units(scaled(per_cubic_metre.units, volume, 1_000_000_000))
}

expect square_feet(10_000) == 10.8
expect price_of_area(10_000, 100) == 1076.39
expect per_square_foot(1076.39, 10_000) == 100_00
expect (cost_of_area(10_000, 100_00), cost_of_area(10_000, -100_00)) == (1076_39, -1076_39)
expect price_of_weight(2.5, 3000.10) == 7500.25
expect per_tonne(7500.25, 2.5) == 3000.10
expect price_of_volume(250_000_000, 3000) == 750
expect (scaled(5, 1, 2), scaled(-7, 1, 3), scaled(-8, 1, 3)) == (3, -2, -3)
