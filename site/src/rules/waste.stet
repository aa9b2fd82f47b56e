// What the yard paid for the part of a block that was wasted, whoever's fault that was.
import ./block { Block }
import ./measures { Rupees }
import ./money { nearest }
import ./tally { Fate, Tally }

pub data Charge { key fate: Fate, rupees: Int }

// In whole rupees, with a charge for each kind of waste that the block has.
pub data Bill { rupees: Int, charges: List<Charge> }

pub fn Bill.of(block: Block) -> Bill {
  spec paise = block.purchase.delivered_cost().units
  spec whole = block.purchase.size.volume()
  spec tally = block.tally()
  claim result.rupees == min(
    nearest(paise * (whole - tally.slabs - tally.pieces - tally.uncut), 100 * whole),
    paise / 100,
  )
  claim result.charges.sum(charge => charge.rupees) == result.rupees
  claim 0 <= result.rupees * 100 <= paise

  // Just the kinds of waste that it has are charged, each to within a rupee.
  claim every fate: Fate {
    result.charges.count(charge => charge.fate == fate)
      == if fate is :slabs | :pieces | :uncut or tally.get(fate) == 0 { 0 } else { 1 }
  }

  claim every charge in result.charges {
    (charge.rupees * 100 * whole - paise * tally.get(charge.fate)).abs() < 100 * whole
  }

  bill_for(block.tally(), block.purchase.delivered_cost())
}

const kinds: [Fate] = [:blade, :shape, :flaws, :lost]

fn bill_for(tally: Tally, cost: Rupees) -> Bill {
  over = 100 * tally.total()

  // Rounding up could take a block that's all waste past what it cost.
  rupees = min(money.scaled(cost.units, tally.waste(), over), cost.units / 100)
  shares = round_to_total(kinds.map(fate => i128(cost.units) * tally.get(fate)), over, rupees)
  charges = List.filled_by(kinds.size, i => Charge { fate: kinds[i], rupees: shares[i] })
  Bill { rupees, charges: charges.filter(charge => tally.get(charge.fate) > 0) }
}

// Rounds down each of `tops` ÷ `over`, and gives what's then missing from `total` to those that
// lost most. Sharing out the rounded total by weight could leave one more than a rupee out.
fn round_to_total(tops: [i128], over: Int, total: Int) -> List<Int> {
  var rounded = tops.map(top => Int(top / over))
  while rounded.sum() < total {
    losses = List.filled_by(tops.size, i => tops[i] - i128(rounded[i]) * over)
    most = losses.max() else panic("something is missing")
    rounded[losses.find(most) else panic("it's one of them")] += 1
  }

  rounded
}
