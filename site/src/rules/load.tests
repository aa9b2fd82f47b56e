import ./block { Purchase }
import ./entry { Sawing, SlabSale, Work }
import ./measures { Cuboid, Cut, Rate }
import ./fixtures { block_after, five_tonnes, march, sawn }

fn sold(batch: Int, rate: Rate) -> Work { :slabs_sold(SlabSale { batch, count: 1, rate }) }

test "the latest rate is the latest by date, among slabs of that thickness" {
  var block = block_after([sawn(5, 0), sawn(5, 0, thickness: 15)])
  block.apply(:log(march(9), sold(1, 95)))
  block.apply(:log(march(4), sold(1, 90)))
  block.apply(:log(march(20), sold(2, 50)))
  expect latest_rate([block], 40) == 95
  expect latest_rate([block], 30) is none
}

test "the largest and smallest figures that the forms take can be priced" {
  side = each(10, 1000)
  size = Cuboid { length: side, width: side, height: side }
  price = each(Price(0), 1_000_000)
  rate = each(Rate(0), 10_000)
  purchase = Purchase { ..five_tonnes(), size, weight: each(0.01, 200), price, freight: price }
  tile = Cut { length: 1, width: 1, thickness: 5, kerf: 0.5 }
  whole = Cut { length: side, width: side, thickness: 60, kerf: 30 }
  bulk = if each(true, false) {
    Sawing { cut: whole, good: side / 10, cracked: 0 }
  } else {
    Sawing { cut: whole, good: 0, cracked: side / 10 }
  }

  block = block_after(
    [:sawn(Sawing { cut: tile, good: 1, cracked: 0 }), :sawn(bulk), :finished(:shape)],
    purchase: purchase,
  )
  yard = Terms {
    standard: each(tile, whole),
    selling_rate: rate,
    sawing_rate: rate,
    piece_rate: price,
  }

  ranked = quarry.rank([block], yard)[0]
  expect advise(ranked, Load { price: 1_000_000, weight: 1000, freight: price }, yard) is not none
  if ranked.cost() is some(cost) { expect money.price_of_area(yard.standard.area(), cost) >= 0 }
}

type Slices = Int where 0 <= it <= 9
type Freight = Int where 0 <= it <= 2000
type Sawings = List<(Slices, Slices)> where 1 <= it.size <= 4

// What a 5-tonne block leaves to pay for a tonne, if a good square foot brings in `rate`. Each of
// its slabs is 21.5278 sq ft, and costs 12 rupees a square foot to saw.
fn left_for_stone(good: Int, cracked: Int, rate: F64, freight: Int) -> F64 {
  21.527821 * (F64(good) * rate - F64(good + cracked) * 12.0) / 5.0 - F64(freight)
}

// A price is rounded down to a rupee, from amounts that were rounded to a paisa.
fn is_price_for(price: Int?, left: F64) -> Bool {
  whole = price else return left < 0.01
  left - 1.01 < F64(whole) < left + 0.01
}

test "a load's other prices and its forecast agree with a plain model" (
  sawings: Sawings,
  freight: Freight,
  weight: Tonnage,
) {
  yard = Terms { standard: Cut { length: 200, width: 100, thickness: 40, kerf: 10 } }
  counts = sawings.map(((good, cracked)) => (good + 1, Int(cracked)))
  blocks = counts.map(((good, cracked)) => block_after([sawn(good, cracked), :finished(:shape)]))
  offer = Load { price: 1000, weight, freight: Rupees(freight) }
  advice = advise(quarry.rank(blocks, yard)[0], offer, yard) else panic("its blocks are finished")

  lefts = [75.0, 60.0, 50.0].map(
    rate => counts.map(((good, cracked)) => left_for_stone(good, cracked, rate, freight))
  )
  means = lefts.map(each_block => each_block.sum() / F64(counts.size))
  expect is_price_for(advice.break_even, means[0])
  expect is_price_for(advice.cautious, lefts[1].min() else panic("it has a block"))
  expect is_price_for(Lot.of(blocks).outlook(yard).price_to_match(50, offer.freight), means[2])

  // Its lines are rounded to a rupee, from a block's amounts that were rounded to a paisa.
  profit = (means[0] - 1000.0) * F64(weight)
  expect (F64(advice.forecast.profit()) - profit).abs() <= 2.1 + 0.003 * F64(weight)
}
