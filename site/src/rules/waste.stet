// What the yard paid for the part of a block that was wasted, whoever's fault that was.
import ./block { Block }
import ./measures { Rupees }
import ./money { nearest }
import ./tally { Fate, Tally }

pub data Charge { key fate: Fate, rupees: Int }

// In whole rupees, with a charge for each kind of waste that the block has.
pub data Bill { rupees: Int, charges: List<Charge> }

pub fn Bill.of(block: Block) -> Bill {
  spec paise = block.purchase.delivered_cost().units
  spec whole = block.purchase.size.volume()
  spec tally = block.tally()
  spec wasted = whole - tally.slabs - tally.pieces - tally.uncut
  claim result.rupees == min(nearest(paise * wasted, 100 * whole), paise / 100)
  claim 0 <= result.rupees * 100 <= paise
  claim result.charges.sum(charge => charge.rupees) == result.rupees
  claim are_fair(result.charges, tally, paise)

  bill_for(block.tally(), block.purchase.delivered_cost())
}

// Each kind of waste that a tally has is charged once, to within a rupee, and nothing else is.
spec fn are_fair(charges: [Charge], tally: Tally, paise: Int) -> Bool {
  over = 100 * tally.total()
  (every fate: Fate {
    charges.count(charge => charge.fate == fate)
      == if fate is :slabs | :pieces | :uncut or tally.get(fate) == 0 { 0 } else { 1 }
  }) and every charge in charges { is_near(charge.rupees, paise * tally.get(charge.fate), over) }
}

// Whether `rounded` is less than one away from `top` ÷ `over`.
spec fn is_near(rounded: Int, top: Int, over: Int) -> Bool {
  claim if result and top == 0 { rounded == 0 }

  -over < rounded * over - top < over
}

fn bill_for(tally: Tally, cost: Rupees) -> Bill {
  proved require cost >= 0
  claim result.rupees
    == min(nearest(cost.units * tally.waste(), 100 * tally.total()), cost.units / 100)
  claim result.charges.sum(charge => charge.rupees) == result.rupees
  claim are_fair(result.charges, tally, cost.units)

  (paise, over) = (i128(cost.units), 100 * tally.total())

  // Rounding up could take a block that's all waste past what it cost.
  rupees = min(money.scaled(cost.units, tally.waste(), over), cost.units / 100)
  prove is_near(rupees, cost.units * tally.waste(), over)
  shares = round_to_total(
    [paise * tally.blade, paise * tally.shape, paise * tally.flaws, paise * tally.lost],
    over,
    rupees,
  )
  charges = [
    Charge { fate: :blade, rupees: shares[0] },
    Charge { fate: :shape, rupees: shares[1] },
    Charge { fate: :flaws, rupees: shares[2] },
    Charge { fate: :lost, rupees: shares[3] },
  ]
  prove every charge in charges {
    is_near(charge.rupees, cost.units * tally.get(charge.fate), over)
  }

  prove every charge in charges { tally.get(charge.fate) > 0 or charge.rupees == 0 }
  Bill { rupees, charges: charges.filter(charge => tally.get(charge.fate) > 0) }
}

// Rounds down each of `tops` ÷ `over`, and gives what's then missing from `total` to those that
// lost most. Sharing out the rounded total by weight could leave one more than a rupee out.
fn round_to_total(tops: [i128], over: Int, total: Int) -> List<Int> {
  proved require over > 0 and tops.all(top => top >= 0)
  proved require is_near(total, tops.sum(), over)
  claim result.size == tops.size and result.sum() == total
  claim every i, top in tops { is_near(result[i], top, over) }

  var rounded = List<Int>(), losses = List<Int>()
  for at, top in tops {
    invariant are_rounded(tops[..at], over, rounded, losses) and losses.sum() >= 0

    rounded.push(Int(top / over))
    losses.push(Int(top % over))
  }

  while rounded.sum() < total {
    invariant are_rounded(tops, over, rounded, losses) and rounded.sum() <= total

    most = losses.max() else panic("something is missing")
    at = losses.find(most) else panic("it's one of them")
    rounded[at] += 1
    losses[at] -= over
  }

  rounded
}

spec fn are_rounded(tops: [i128], over: Int, rounded: [Int], losses: [Int]) -> Bool {
  rounded.size == tops.size
    and losses.size == tops.size
    and rounded.sum() * over + losses.sum() == tops.sum()
    and every i, top in tops {
      rounded[i] * over + losses[i] == top and losses[i].abs() < over
    }
}
