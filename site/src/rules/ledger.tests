import ./entry { Count, Lump, Work }
import ./fixtures { broke, cut_down, litre, march, offcut, sawn, two_cubic_metres }
import ./measures { Cut }

// The entries are numbered from 1, and the block was bought on the 1st.
fn ledger_after(works: [Work]) -> Ledger {
  var ledger = Ledger(two_cubic_metres, march(1))
  for i, work in works { ledger.post(Entry { id: i + 1, day: march(5), work }) }
  ledger
}

// Slabs, pieces, blade, shape, flaws, lost in the yard and uncut.
fn litres_after(works: [Work]) -> List<Int> {
  ledger_after(works).tally().shares().map(share => share.volume.units)
}

// Each takes 25 litres of the piece, of which 5 are slurry.
fn tiles(piece: Int, good: Count, cracked: Count) -> Work {
  cut = Cut { length: 100, width: 50, thickness: 40, kerf: 10 }
  :sawn(Sawing { cut, good, cracked, piece })
}

fn sold(batch: Int, count: Slabs) -> Work { :slabs_sold(SlabSale { batch, count, rate: 70 }) }

test "the blade is charged for every cut, including those that made rejects" {
  expect litres_after([sawn(6, 2)]) == [480, 0, 160, 0, 160, 0, 1200]
}

test "what's left stays uncut until the block is finished" {
  works: List<Work> = [
    sawn(6, 2),
    :set_aside(offcut),
    :discarded(Lump { size: offcut, cause: :shape }),
    :discarded(Lump { size: offcut, cause: :flaws }),
  ]
  expect litres_after(works) == [480, 100, 160, 100, 260, 0, 900]
  expect litres_after(works + [:finished(:shape)]) == [480, 100, 160, 1000, 260, 0, 0]
  expect litres_after(works + [:finished(:flaws)]) == [480, 100, 160, 100, 1160, 0, 0]
}

test "a block gives all its stone, and no more" {
  expect litres_after([sawn(20, 0)]) == [1600, 0, 400, 0, 0, 0, 0]
  expect ledger_after([sawn(19, 0), sawn(1, 1)]) fails :too_little_stone(200_000_000, 100_000_000)
  expect ledger_after([sawn(20, 0), :set_aside(offcut)]) fails :already_finished
  expect ledger_after([:finished(:shape), :finished(:flaws)]) fails :already_finished
  expect ledger_after([sawn(0, 0)]) fails :no_slabs
}

test "nothing is larger than the stone that it came from" {
  beam = Cuboid { length: 210, width: 10, height: 10 }
  expect ledger_after([:set_aside(beam)]) fails :too_large
  expect ledger_after([:discarded(Lump { size: beam, cause: :shape })]) fails :too_large

  cut = Cut { length: 210, width: 10, thickness: 20, kerf: 5 }
  expect ledger_after([:sawn(Sawing { cut, good: 1, cracked: 0 })]) fails :too_large
  cube = Cuboid { length: 60, width: 60, height: 60 }
  expect ledger_after([:set_aside(cube), tiles(1, 1, 0)]) fails :too_large
}

test "a piece can be sawn and then scrapped, even after its block is finished" {
  works: List<Work> = [:set_aside(offcut), :finished(:shape), tiles(1, 2, 1)]
  expect litres_after(works) == [40, 25, 15, 1900, 20, 0, 0]
  expect litres_after(works + [:piece_scrapped(Scrapping { piece: 1, cause: :flaws })])
    == [40, 0, 15, 1900, 45, 0, 0]
  expect ledger_after(works + [tiles(1, 2, 0)]) fails :too_little_stone(50_000_000, 25_000_000)
}

test "only good slabs are sold, and only once" {
  expect ledger_after([sawn(6, 2), sold(1, 4)]).batches.get(1)?.in_stock == 2
  expect ledger_after([sawn(6, 2), sold(1, 4), sold(1, 3)]) fails :too_few_slabs(2)
  expect ledger_after([sawn(6, 2), sold(7, 1)]) fails :not_in_stock
  expect ledger_after([sawn(6, 2), sold(1, 0)]) fails :no_slabs
}

test "a piece that's sold still counts in the tally, but can't be used again" {
  sale = Work.piece_sold(PieceSale { piece: 1, amount: 500 })
  expect ledger_after([:set_aside(offcut), sale]).tally().pieces == 100 * litre
  expect ledger_after([:set_aside(offcut), sale, sale]) fails :not_in_stock
  expect ledger_after([:set_aside(offcut), sale, tiles(1, 1, 0)]) fails :not_in_stock
}

test "stone isn't sawn before it's bought, or sold before it's sawn" {
  var ledger = Ledger(two_cubic_metres, march(3))
  expect ledger.post(Entry { id: 1, day: march(2), work: sawn(1, 0) }) fails :too_early(_)
  ledger.post(Entry { id: 1, day: march(6), work: sawn(1, 0) })
  ledger.post(Entry { id: 2, day: march(6), work: :set_aside(offcut) })
  expect ledger.post(Entry { id: 3, day: march(5), work: sold(1, 1) }) fails :too_early(_)
  expect ledger.post(Entry { id: 3, day: march(5), work: tiles(2, 1, 0) }) fails :too_early(_)
  ledger.post(Entry { id: 3, day: march(6), work: sold(1, 1) })
}

test "what's saved leaves its pile's waste, and only the offcuts of good slabs add to it" {
  works: List<Work> = [sawn(6, 2), broke(1, 2, :handling)]
  expect litres_after(works) == [320, 0, 160, 0, 160, 160, 1200]

  // Each 80-litre slab gives 60 litres.
  (pile, litres) = each(
    (Pile.good, [280, 0, 160, 0, 160, 200, 1200]),
    (Pile.rejects, [440, 0, 160, 0, 40, 160, 1200]),
    (Pile.broken, [440, 0, 160, 0, 160, 40, 1200]),
  )
  expect litres_after(works + [cut_down(1, 2, pile, (50, 100), per_slab: 3)]) == litres
}

test "smaller slabs have to fit in rows and columns, all the same way round" {
  whole = sawn(1, 0)
  expect ledger_after([whole, cut_down(1, 1, :good, (100, 40), per_slab: 5)]) succeeds
  expect ledger_after([whole, cut_down(1, 1, :good, (40, 100), per_slab: 5)]) succeeds
  expect ledger_after([whole, cut_down(1, 1, :good, (100, 100), per_slab: 2)]) succeeds

  // Five would fit if two of them were turned.
  expect ledger_after([whole, cut_down(1, 1, :good, (70, 45), per_slab: 5)]) fails :does_not_fit(4)
  expect ledger_after([whole, cut_down(1, 1, :good, (210, 50))]) fails :does_not_fit(0)
  expect ledger_after([whole, cut_down(1, 1, :good, (100, 200))]) fails :not_smaller
  expect ledger_after([whole, cut_down(1, 1, :good, (50, 50), per_slab: 0)]) fails :no_slabs
  expect ledger_after([whole, cut_down(1, 0, :good, (50, 50))]) fails :no_slabs
}

test "a slab is sold, broken or cut down only once" {
  works: List<Work> = [
    sawn(6, 2),
    sold(1, 1),
    broke(1, 2, :handling),
    broke(1, 1, :hidden_crack),
    cut_down(1, 1, :good, (50, 50)),
    cut_down(1, 1, :rejects, (50, 50)),
    cut_down(1, 2, :broken, (50, 50)),
  ]
  expect ledger_after(works + [sold(1, 2)]) fails :too_few_slabs(1)
  expect ledger_after(works + [broke(1, 2, :hidden_crack)]) fails :too_few_slabs(1)
  expect ledger_after(works + [cut_down(1, 2, :good, (9, 9))]) fails :too_few_slabs(1)
  expect ledger_after(works + [cut_down(1, 3, :rejects, (9, 9))]) fails :too_few_rejects(2)
  expect ledger_after(works + [cut_down(1, 1, :broken, (9, 9))]) fails :too_few_broken(0)
  expect ledger_after(works + [cut_down(2, 1, :good, (9, 9))]) fails :not_in_stock
}

test "a batch that was cut down dates from its cutting" {
  var ledger = ledger_after([sawn(2, 0)])
  cutting = cut_down(1, 1, :good, (50, 50))
  expect ledger.post(Entry { id: 2, day: march(4), work: cutting }) fails :too_early(_)
  ledger.post(Entry { id: 2, day: march(8), work: cutting })
  for work in [sold(2, 1), broke(2, 1, :handling), cut_down(2, 1, :good, (9, 9))] {
    expect ledger.post(Entry { id: 3, day: march(7), work }) fails :too_early(_)
    expect ledger.after(Entry { id: 3, day: march(8), work }) is not none
  }
}

test "a batch can have any number of slabs that there's stone for, and no more" {
  chips: List<Work> = [sawn(20, 0), cut_down(1, 20, :good, (1, 1), per_slab: 20_000)]
  expect ledger_after(chips + [sold(2, 400_000)]).batches.get(2)?.sold == 400_000

  most = Int.max_value()
  expect ledger_after([
    sawn(2, 0),
    cut_down(1, most, :good, (1, 1), per_slab: most),
  ]) fails :too_few_slabs(2)
  expect ledger_after([
    sawn(2, 0),
    cut_down(1, 2, :good, (1, 1), per_slab: most),
  ]) fails :does_not_fit(20_000)
}
