import ./block { Purchase }
import ./entry { PieceSale, Sawing, SlabSale, Work }
import ./fixtures { Extreme, block_after, five_tonnes, giants, march, sawn, speck }
import ./measures { Cuboid, Cut, Rate }
import ./ranking { rank }

fn sold(batch: Int, rate: Rate) -> Work { :slabs_sold(SlabSale { batch, count: 1, rate }) }

test "the latest rate is the latest by date, among slabs of that thickness" {
  var block = block_after([sawn(5, 0), sawn(5, 0, thickness: 15)])
  block.apply(:log(march(9), sold(1, 95)))
  block.apply(:log(march(4), sold(1, 90)))
  block.apply(:log(march(20), sold(2, 50)))
  expect latest_rate([block], 40) == 95
  expect latest_rate([block], 30) is none
}

test "the largest and smallest figures that the forms take can be priced" {
  side = each(10, 1000)
  size = Cuboid { length: side, width: side, height: side }
  price = each(Price(0), 1_000_000)
  rate = each(Rate(0), 10_000)
  purchase = Purchase { ..five_tonnes(), size, weight: each(0.01, 200), price, freight: price }
  tile = Cut { length: 1, width: 1, thickness: 5, kerf: 0.5 }
  whole = Cut { length: side, width: side, thickness: 60, kerf: 30 }
  bulk = if each(true, false) {
    Sawing { cut: whole, good: side / 10, cracked: 0 }
  } else {
    Sawing { cut: whole, good: 0, cracked: side / 10 }
  }

  block = block_after(
    [:sawn(Sawing { cut: tile, good: 1, cracked: 0 }), :sawn(bulk), :finished(:shape)],
    purchase: purchase,
  )
  yard = Terms {
    standard: each(tile, whole),
    selling_rate: rate,
    sawing_rate: rate,
    piece_rate: price,
  }

  ranked = rank([block], yard)[0]
  expect advise(ranked, Load { price: 1_000_000, weight: 1000, freight: price }, yard) is not none
  if ranked.cost() is some(cost) { expect money.cost_of_area(yard.standard.area(), cost) >= 0 }
}

test "a slab that bears the cost of thousands of the largest blocks can still be matched" {
  set_time_limit(120s)
  count = each(1, 6000)
  yard = Terms { standard: speck, sawing_rate: 10_000 }
  ranked = rank(Extreme.all.flat_map(gives => giants(gives, count, 0.01, 0)), yard)
  expect ranked[2].name == "cracked"
  rival = ranked[2].cost() else panic("it gave a slab")
  sound = ranked.first_where(one => one.name == "sound")?.assessment else panic("it's finished")
  price = sound.lot.outlook(yard).price_to_match(rival, 0) else panic("it's cheaper")

  // A block's 999 m³ saw into this many square feet, and the speck is one square centimetre.
  feet = 999e9 / 550.0 / 929.0304
  rival_cost = F64(count) * feet * 10_000.0 * 929.0304
  expect (F64(price) / ((rival_cost - 10_000.0) * feet / 0.01) - 1.0).abs() < 1e-8
}

type Slices = Int where 0 <= it <= 9
type Freight = Int where 0 <= it <= 2000
type Sawings = List<(Slices, Slices)> where 1 <= it.size <= 4

// What a 5-tonne block leaves to pay for a tonne, if a good square foot brings in `rate`. Each of
// its slabs is 21.5278 sq ft, and costs 12 rupees a square foot to saw.
fn left_for_stone(good: Int, cracked: Int, rate: F64, freight: Int) -> F64 {
  21.527821 * (F64(good) * rate - F64(good + cracked) * 12.0) / 5.0 - F64(freight)
}

// A price is rounded down to a rupee, from amounts that were rounded to a paisa.
fn is_price_for(price: i128?, left: F64) -> Bool {
  whole = price else return left < 0.01
  left - 1.01 < F64(whole) < left + 0.01
}

test "a load's other prices and its forecast agree with a plain model" (
  sawings: Sawings,
  freight: Freight,
  weight: Tonnage,
) {
  yard = Terms { standard: Cut { length: 200, width: 100, thickness: 40, kerf: 10 } }
  counts = sawings.map(((good, cracked)) => (good + 1, Int(cracked)))
  blocks = counts.map(((good, cracked)) => block_after([sawn(good, cracked), :finished(:shape)]))
  offer = Load { price: 1000, weight, freight: Rupees(freight) }
  advice = advise(rank(blocks, yard)[0], offer, yard) else panic("its blocks are finished")

  lefts = [75.0, 60.0, 50.0].map(
    rate => counts.map(((good, cracked)) => left_for_stone(good, cracked, rate, freight))
  )
  means = lefts.map(each_block => each_block.sum() / F64(counts.size))
  expect is_price_for(advice.break_even, means[0])
  expect is_price_for(advice.cautious, lefts[1].min() else panic("it has a block"))
  expect is_price_for(
    Lot.of(blocks, yard.standard).outlook(yard).price_to_match(50_00, offer.freight),
    means[2],
  )

  // Its lines are rounded to a rupee, from a block's amounts that were rounded to a paisa.
  profit = (means[0] - 1000.0) * F64(weight)
  expect (F64(advice.forecast.profit()) - profit).abs() <= 2.1 + 0.003 * F64(weight)
}

// The standard slab below is 180 × 60 cm × 40 mm, and takes 54 litres with its cut. These pieces
// are 60 cm wide, and fall on both sides of each of those limits.
type Length = Int where 179 <= it <= 181
type Height = Int where 3 <= it <= 8
type Few = Int where 0 <= it <= 2
data Kept { length: Length, height: Height, good: Few, cracked: Few, is_sold: Bool }
type Pieces = List<Kept> where it.size <= 3
data Worked { good: Few, cracked: Few, pieces: Pieces }
type Worklist = List<Worked> where 1 <= it.size <= 3

// A slab from the block takes 100 litres, and one from a piece takes 6.
fn block_for(worked: Worked) -> Block {
  var works = List<Work>()
  if worked.good + worked.cracked > 0 { works.push(sawn(worked.good, worked.cracked)) }
  for Kept { length, height, good, cracked, is_sold } in worked.pieces {
    works.push(:set_aside(Cuboid { length, width: 60, height }))
    piece = works.size
    cut = Cut { length: 60, width: 50, thickness: 15, kerf: 5 }
    if good + cracked > 0 { works.push(:sawn(Sawing { cut, good, cracked, piece })) }
    if is_sold { works.push(:piece_sold(PieceSale { piece, amount: 2000 })) }
  }

  block_after(works + [:finished(:shape)])
}

// What some blocks give, priced together at the starting rates, in square feet and rupees.
data Yield { feet: F64, pieces: F64, sawing: F64, tonnes: F64 }

fn plain_yield(blocks: [Worked]) -> Yield {
  kept = blocks.flat_map(block => block.pieces)
  sound = F64(blocks.sum(block => block.good * 100) + kept.sum(piece => piece.good * 6))
  sawn_litres =
    sound + F64(blocks.sum(block => block.cracked * 100) + kept.sum(piece => piece.cracked * 6))
  var as_slabs = 0.0, as_pieces = 0.0
  for piece in kept {
    left = F64(piece.length * 60 * piece.height - (piece.good + piece.cracked) * 6000) / 1000.0
    if piece.length >= 180 and piece.height >= 4 and left >= 54.0 and sawn_litres > 0.0 {
      as_slabs += left
    } else {
      as_pieces += left
    }
  }

  feet = (sawn_litres + as_slabs) * 0.21527821
  Yield {
    feet: if sound > 0.0 { feet * sound / sawn_litres } else { 0.0 },
    pieces: as_pieces * 3.0,
    sawing: feet * 12.0,
    tonnes: 5.0 * F64(blocks.size),
  }
}

fn Yield.for_a_tonne(self, rate: F64) -> F64 { (@feet * rate + @pieces - @sawing) / @tonnes }

test "whatever pieces are kept, sawn or sold, every price agrees with a plain model" (
  worked: Worklist,
) {
  yard = Terms { standard: Cut { length: 180, width: 60, thickness: 40, kerf: 10 } }
  ranked = rank(worked.map(block_for), yard)[0]
  offer = Load { price: 0, weight: 10, freight: 0 }
  advice = advise(ranked, offer, yard) else panic("its blocks are finished")

  all = plain_yield(worked)
  each_alone = worked.map(block => plain_yield([block]).for_a_tonne(60.0))
  expect is_price_for(advice.ceiling, all.for_a_tonne(60.0))
  expect is_price_for(advice.break_even, all.for_a_tonne(75.0))
  expect is_price_for(advice.cautious, each_alone.min() else panic("it has a block"))
  expect is_price_for(ranked.assessment?.ceiling, all.for_a_tonne(60.0) - 500.0)

  // The area is rounded to a square centimetre, and the forecast to a rupee.
  Forecast { sales, pieces, sawing, .. } = advice.forecast
  for (shown, exact) in [(sales, all.feet * 75.0), (pieces, all.pieces), (sawing, all.sawing)] {
    expect (F64(shown) - exact * 10.0 / all.tonnes).abs() < 0.6
  }

  expect (ranked.cost() is none) == (all.feet == 0.0)
  cost = ranked.cost() else return
  net = all.tonnes * 3000.0 + all.sawing - all.pieces
  expect (net * 100.0 / F64(cost) - all.feet).abs() < 0.0006 + all.feet * 0.0001
}
