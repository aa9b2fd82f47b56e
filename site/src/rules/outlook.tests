import ./fixtures { litre }

const yard = Terms {
  standard: Cut { length: 200, width: 100, thickness: 40, kerf: 10 },
  selling_rate: 100,
  sawing_rate: 10,
  piece_rate: 3000,
}

// It gives 24 m² of good slab, which is 258.334 sq ft, from 30 m² sawn, which is 322.917 sq ft.
fn five_tonnes() -> Outlook {
  grain = Grain {
    sound: 1200 * litre,
    cracked: 300 * litre,
    pieces: 100 * litre,
    misshapen: 400 * litre,
  }

  Outlook.of(grain, 5, yard)
}

test "only good slabs are sold, but cracked ones are sawn too" {
  expect five_tonnes()
    == Outlook { weight: 5, area: 240_000, sales: 25_833.39, pieces: 300, sawing: 3229.17 }
}

test "a usable square foot bears the whole cost, less the pieces" {
  expect five_tonnes().cost_per_square_foot(15_000) == 69_40  // 17,929.17 ÷ 258.334
}

test "the ceiling leaves the margin after sawing and freight" {
  expect five_tonnes().ceiling(500, 20) == 3047  // (20,666.71 + 300 − 3,229.17) ÷ 5 − 500
  expect five_tonnes().ceiling(500, 0) == 4080
  expect five_tonnes().ceiling(3547, 20) == 0
  expect five_tonnes().ceiling(3548, 20) is none
}

test "a quote is judged against the ceiling and the break-even price" {
  prices: List<Quote> = [3047, 3048, 4080, 4081]
  expect prices.map(price => five_tonnes().judge(price, 500, 20))
    == [:worth_buying, :thin_margin, :thin_margin, :loses_money]
}

test "the price that matches a rival gives the rival's cost" {
  expect five_tonnes().price_to_match(60_00, 500) == 2014  // (15,500.03 + 300 − 3,229.17) ÷ 5 − 500
  expect five_tonnes().price_to_match(10_00, 500) is none
}

test "a larger load gives more of everything" {
  expect five_tonnes().for_load(20)
    == Outlook { weight: 20, area: 960_000, sales: 103_333.56, pieces: 1200, sawing: 12_916.68 }
}

test "stone that gave no slab has no cost for one, and isn't worth carrying" {
  rubble = Outlook.of(Grain { flawed: 2000 * litre }, 5, yard)
  expect rubble.cost_per_square_foot(15_000) is none
  expect rubble.ceiling(500, 20) is none
  expect rubble.price_to_match(60_00, 0) is none
}
