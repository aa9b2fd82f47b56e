// How figures are written, with India's grouping of digits.
import locale
import ./rules/measures { Cuboid, Cut, Millimetres, Rupees, Tonnes }
import ./rules/money { Paise }
import ./rules/tally { cubic_metres }

pub fn rupees(amount: Rupees) -> Text { locale.money(amount, "INR", decimals: 0) }

pub fn whole_rupees(amount: i128) -> Text { locale.money(amount, "INR", decimals: 0) }

pub fn rupees_and_paise(amount: Rupees) -> Text { locale.money(amount, "INR", decimals: 2) }

// It has paise only if there are some.
pub fn rate(amount: Rupees) -> Text {
  if amount.units % 100 == 0 { rupees(amount) } else { rupees_and_paise(amount) }
}

pub fn tonnes(weight: Tonnes) -> Text { "{locale.number(weight)} t" }

pub fn millimetres(length: Millimetres) -> Text { "{locale.number(length)} mm" }

pub fn volume(stone: Int) -> Text { "{cubic_metres(stone)} m³" }

pub fn size(stone: Cuboid) -> Text { "{stone.length} × {stone.width} × {stone.height} cm" }

pub fn slab(cut: Cut) -> Text {
  "{cut.length} × {cut.width} cm × {millimetres(cut.thickness)}"
}

pub fn area(square_centimetres: Int) -> Text {
  "{locale.number(money.square_feet(square_centimetres))} sq ft"
}

pub fn slab_cost(per_square_foot: Paise?, standard: Cut) -> Text {
  cost(money.cost_of_area(standard.area(), per_square_foot else return "No slabs"), decimals: 0)
}

pub fn square_foot_cost(per_square_foot: Paise) -> Text { cost(per_square_foot, decimals: 2) }

// If a great deal of stone gave next to no slab, its cost is too large for Rupees. It's then shown
// in full, without its paise.
fn cost(amount: Paise, decimals: Int) -> Text {
  units = Int.of(amount) else return whole_rupees(amount / 100)
  locale.money(Rupees.units(units), "INR", decimals: decimals)
}

pub fn ceiling(per_tonne: Int?) -> Text {
  "Pay at most {rupees(Rupees(per_tonne else return "No price keeps your margin"))} a tonne"
}

pub fn waste(per_tonne: i128) -> Text { "Waste costs {whole_rupees(per_tonne)} a tonne" }
