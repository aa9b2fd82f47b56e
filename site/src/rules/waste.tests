import ./block { Purchase }
import ./entry { Work }
import ./fixtures { block_after, broke, five_tonnes, giants, offcut, sawn }
import ./measures { Price, Weight }

fn billed(works: [Work], purchase: Purchase = five_tonnes()) -> Text {
  bill = Bill.of(block_after(works, purchase: purchase))
  "{bill.rupees}: {bill.charges.map(charge => "{charge.fate.name} {charge.rupees}").join(", ")}"
}

// Each litre of the block costs 7.50 rupees.
test "uncut stone and pieces aren't paid for as waste, and what the yard broke is" {
  works: List<Work> = [sawn(6, 2), :set_aside(offcut), broke(1, 1, :handling)]
  expect billed([]) == "0: "
  expect billed(works) == "3000: blade 1200, flaws 1200, lost 600"
  expect billed(works + [:finished(:shape)])
    == "11250: blade 1200, shape 8250, flaws 1200, lost 600"
}

test "a block that's all waste is never rounded up past its cost" {
  bought = Purchase { ..five_tonnes(), weight: 1, price: 100.60, freight: 0 }
  expect billed([:finished(:flaws)], purchase: bought) == "100: flaws 100"
  expect billed([sawn(0, 20)], purchase: bought) == "100: blade 20, flaws 80"
}

test "half a rupee goes up, and a free block still has its kinds of waste" {
  bought = Purchase { ..five_tonnes(), weight: 1, price: 52.50, freight: 0 }
  expect billed([sawn(20, 0)], purchase: bought) == "11: blade 11"
  expect billed([sawn(19, 1)], purchase: Purchase { ..bought, price: 0 }) == "0: blade 0, flaws 0"
}

test "the dearest and largest block is billed in full" {
  expect Bill.of(giants(:cracked, 2, 200, 1_000_000)[1]).charges.map(charge => charge.rupees)
    == [133_200_000, 400_000, 266_400_000]
}

test "any tally's charges add up, and each is within a rupee" (
  paise: u32,
  slabs: u16,
  blade: u16,
  shape: u16,
  flaws: u16,
  lost: u16,
) {
  tally = Tally { slabs, blade, shape, flaws, lost, uncut: 1 }
  bill = bill_for(tally, Rupees.units(paise))
  rate = F64(paise) / 100.0 / F64(tally.total())
  expect bill.charges.sum(charge => charge.rupees) == bill.rupees and bill.rupees * 100 <= paise
  expect (F64(bill.rupees) - rate * F64(tally.waste())).abs() < 0.501 or bill.rupees == paise / 100
  for charge in bill.charges {
    expect (F64(charge.rupees) - rate * F64(tally.get(charge.fate))).abs() < 1.0
  }
}
