import ./entry { SlabSale, Work }
import ./fixtures { block_after, march, sawn }

fn sold(batch: Int, rate: Price) -> Work { :slabs_sold(SlabSale { batch, count: 1, rate }) }

test "the latest rate is the latest by date, among slabs of that thickness" {
  var block = block_after([sawn(5, 0), sawn(5, 0, thickness: 15)])
  block.apply(:log(march(9), sold(1, 95)))
  block.apply(:log(march(4), sold(1, 90)))
  block.apply(:log(march(20), sold(2, 50)))
  expect latest_rate([block], 40) == 95
  expect latest_rate([block], 30) is none
}
