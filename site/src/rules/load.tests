import ./block { Purchase }
import ./entry { Sawing, SlabSale, Work }
import ./measures { Cuboid, Cut, Rate }
import ./fixtures { block_after, five_tonnes, march, sawn }

fn sold(batch: Int, rate: Rate) -> Work { :slabs_sold(SlabSale { batch, count: 1, rate }) }

test "the latest rate is the latest by date, among slabs of that thickness" {
  var block = block_after([sawn(5, 0), sawn(5, 0, thickness: 15)])
  block.apply(:log(march(9), sold(1, 95)))
  block.apply(:log(march(4), sold(1, 90)))
  block.apply(:log(march(20), sold(2, 50)))
  expect latest_rate([block], 40) == 95
  expect latest_rate([block], 30) is none
}

test "the largest and smallest figures that the forms take can be priced" {
  side = each(10, 1000)
  size = Cuboid { length: side, width: side, height: side }
  price = each(Price(0), 1_000_000)
  rate = each(Rate(0), 10_000)
  purchase = Purchase { ..five_tonnes(), size, weight: each(0.01, 200), price, freight: price }
  tile = Cut { length: 1, width: 1, thickness: 5, kerf: 0.5 }
  whole = Cut { length: side, width: side, thickness: 60, kerf: 30 }
  bulk = if each(true, false) {
    Sawing { cut: whole, good: side / 10, cracked: 0 }
  } else {
    Sawing { cut: whole, good: 0, cracked: side / 10 }
  }

  block = block_after(
    [:sawn(Sawing { cut: tile, good: 1, cracked: 0 }), :sawn(bulk), :finished(:shape)],
    purchase: purchase,
  )
  yard = Terms {
    standard: each(tile, whole),
    selling_rate: rate,
    sawing_rate: rate,
    piece_rate: price,
  }

  ranked = quarry.rank([block], yard)[0]
  expect advise(ranked, Load { price: 1_000_000, weight: 1000, freight: price }, yard) is not none
  if ranked.cost() is some(cost) { expect money.price_of_area(yard.standard.area(), cost) >= 0 }
}
