import ./entry { PieceSale, Sawing, SlabSale }
import ./fixtures { block_after, broke, cut_down, offcut, sawn }
import ./measures { Cuboid, Cut }

// What becomes of a form for `work`, if the log that it opened on turns into another.
fn upset(work: Work, before: [Work], after: [Work]) -> Upset? {
  Basis.of(block_after(before), work).upset_in(block_after(after))
}

test "a piece's form needs the piece as it stood, and the entry that made it" {
  (sale, kept) = (Work.piece_sold(PieceSale { piece: 1, amount: 100 }), Work.set_aside(offcut))
  cut = Cut { length: 100, width: 50, thickness: 20, kerf: 5 }
  sawing = Work.sawn(Sawing { cut, good: 1, cracked: 0, piece: 1 })
  expect upset(sale, [kept], [kept, sawn(1, 0)]) is none
  expect upset(sale, [kept], [kept, sawing]) == :piece_changed
  expect upset(sale, [kept], [kept, sale]) == :piece_changed
  expect upset(sale, [kept], [:set_aside(Cuboid { ..offcut, height: 10 })]) == :entry_changed
  expect upset(sale, [kept], [sawn(1, 0)]) == :entry_changed
}

test "a form for slabs needs each entry back to their sawing, and not their number" {
  sale = Work.slabs_sold(SlabSale { batch: 2, count: 1, rate: 70 })
  cutting = cut_down(1, 2, :good, (100, 100))
  log = [sawn(5, 0), cutting]
  expect upset(sale, log, log + [broke(2, 1, :handling)]) is none
  expect upset(sale, log, [sawn(5, 0, thickness: 15), cutting]) == :entry_changed
  expect upset(sale, log, log[..1]) == :entry_changed
}

test "a correction needs only its entry, and work on the block itself needs nothing" {
  expect Basis.entry(1).upset_in(block_after([sawn(2, 0)])) is none
  expect Basis.entry(2).upset_in(block_after([sawn(2, 0)])) == :entry_changed
  expect upset(sawn(1, 0), [sawn(5, 0)], []) is none
}
