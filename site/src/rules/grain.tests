import ./entry { Cause, Work }
import ./fixtures { block_after, litre, offcut, sawn }
import ./measures { Kerf, Thickness }

const standard = Cut { length: 200, width: 100, thickness: 40, kerf: 10 }

fn grain_after(works: [Work]) -> Grain { Grain.of(block_after(works).ledger) }

test "a block that was sawn to the standard keeps its own tally" {
  block = block_after([sawn(12, 3), :set_aside(offcut), :finished(:shape)])
  expect Grain.of(block.ledger).resawn(standard) == block.tally()

  // Its good slabs took 1,200 litres, and the piece is 100.
  expect Grain.of(block.ledger).quality() == 65
}

test "the same stone sawn thinner makes twice the slurry, and gets the same quality" {
  thin = block_after([sawn(24, 6, thickness: 15), :set_aside(offcut), :finished(:shape)])
  expect thin.tally().blade == 600 * litre
  expect Grain.of(thin.ledger).resawn(standard).blade == 300 * litre
  expect Grain.of(thin.ledger).quality() == 65
}

test "uncut stone doesn't lower the quality" {
  expect grain_after([sawn(2, 0)]).quality() == 100
  expect grain_after([sawn(3, 1)]).quality() == 75
}

type Few = Int where 0 <= it <= 6
type Thin = Thickness where it <= 40

test "a wider blade never counts against the quarry" (
  good: Few,
  cracked: Few,
  thickness: Thin,
  a: Kerf,
  b: Kerf,
  rest: Cause,
) {
  narrow =
    grain_after([sawn(good + 1, cracked, thickness: thickness, kerf: min(a, b)), :finished(rest)])
  wide =
    grain_after([sawn(good + 1, cracked, thickness: thickness, kerf: max(a, b)), :finished(rest)])
  (before, later) = (narrow.resawn(standard), wide.resawn(standard))
  expect later.shape + later.flaws <= before.shape + before.flaws
  expect wide.quality() >= narrow.quality()
}
