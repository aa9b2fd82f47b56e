import ./entry {
  Breakage, Cause, Cutting, Fault, Lump, PieceSale, Pile, Sawing, Scrapping, SlabSale,
}
import ./fixtures { block_after, cut_down, five_tonnes, litre, march, offcut, sawn }
import ./measures { Cut }

test "a block is finished once no stone is left uncut" {
  expect block_after([]).stage() == :waiting
  expect block_after([sawn(19, 0)]).stage() == :sawing
  expect block_after([sawn(20, 0)]).stage() == :finished
  expect block_after([sawn(1, 0), :finished(:shape)]).stage() == :finished
}

test "correcting a finished block changes what was written off" {
  var block = block_after([sawn(10, 0), :finished(:shape)])
  block.apply(:correct(Entry { id: 1, day: march(2), work: sawn(15, 0) }))
  expect block.tally().shape == 500 * litre
  block.apply(:correct_purchase(Purchase {
    ..five_tonnes(),
    size: Cuboid { length: 200, width: 100, height: 80 },
  }))

  expect block.tally().shape == 100 * litre
  block.apply(:strike(2))
  expect (block.tally().shape, block.tally().uncut) == (0, 100 * litre)
}

test "a correction can't take away slabs that have been sold" {
  var block = block_after([sawn(10, 0), :slabs_sold(SlabSale { batch: 1, count: 8, rate: 70 })])
  expect block.apply(:correct(Entry { id: 1, day: march(1), work: sawn(7, 3) })) fails Conflict {
    entry: Entry { id: 2, .. },
    refusal: :too_few_slabs(7),
  }

  expect block.apply(:strike(1)) fails Conflict { refusal: :not_in_stock, .. }
}

test "a saved block is checked as it's loaded" {
  block = block_after([sawn(10, 2), :set_aside(offcut)])
  saved = json.encode(block)
  expect json.try_decode<Block>(saved) == block
  expect json.try_decode<Block>(saved.replace(`"good":10`, `"good":19`)) is none
  expect json.try_decode<Block>(saved.replace(`"id":2`, `"id":1`)) is none
  expect json.try_decode<Block>(saved.replace(`"id":1`, `"id":9223372036854775807`)) is none
}

// It has every kind of entry, and was written by the page's first version.
const first_version: [u8] = embed "golden/block.json"

test "a block that was saved by the first version still loads" {
  block = json.decode<Block>(first_version.utf8_lossy())
  expect block.purchase == five_tonnes() and block.entries.size == 9
  expect block.tally().shares().map(share => share.volume.units) == [260, 100, 85, 1300, 255, 0, 0]
  expect (block.batch(1).in_stock, block.piece(3).is_sold) == (1, true)
}

// The numbers are small, so that steps often fit and often name an entry that exists.
type Few = Int where 0 <= it <= 4

type Step =
  | saw(good: Few, cracked: Few, is_thin: Bool)
  | saw_piece(piece: Few, good: Few, cracked: Few)
  | set_aside
  | discard(Cause)
  | finish(Cause)
  | sell(batch: Few, count: Few)
  | sell_piece(Few)
  | scrap(Few, Cause)
  | break_slabs(batch: Few, count: Few, fault: Fault)
  | cut_slabs(batch: Few, count: Few, pile: Pile)
  | strike(Few)

fn change_for(step: Step) -> Change {
  tile = Cut { length: 100, width: 50, thickness: 40, kerf: 10 }
  work: Work = match step {
    :saw(good, cracked, is_thin) => sawn(good, cracked, thickness: if is_thin { 15 } else { 40 })
    :saw_piece(piece, good, cracked) => :sawn(Sawing { cut: tile, good, cracked, piece })
    :set_aside => :set_aside(offcut)
    :discard(cause) => :discarded(Lump { size: offcut, cause })
    :finish(cause) => :finished(cause)
    :sell(batch, count) => :slabs_sold(SlabSale { batch, count, rate: 70 })
    :sell_piece(piece) => :piece_sold(PieceSale { piece, amount: 100 })
    :scrap(piece, cause) => :piece_scrapped(Scrapping { piece, cause })
    :break_slabs(batch, count, fault) => :slabs_broke(Breakage { batch, count, fault })
    :cut_slabs(batch, count, pile) => cut_down(batch, count, pile, (100, 20), per_slab: 2)
    :strike(id) => return :strike(id)
  }

  :log(march(2), work)
}

// Adds up a log in litres, with none of the ledger's code. The order is that of a tally.
fn model(entries: [Entry]) -> List<Int> {
  var slabs = 0, blade = 0, in_yard = 0, uncut = 2000
  var slab_litres = Map<Int, Int>(), millimetres = Map<Int, Int>()
  var lost = Map<Cause, Int>(), pieces = Map<Int, Int>()
  for entry in entries {
    match entry.work {
      :sawn(Sawing { cut, good, cracked, piece }) => {
        slab = cut.length * cut.width * cut.thickness.units / 100_000
        slurry = cut.length * cut.width * cut.kerf.units / 100_000
        slab_litres[entry.id] = slab
        millimetres[entry.id] = cut.thickness.units / 10
        slabs += good * slab
        lost.get_or_insert(:flaws, 0) += cracked * slab
        blade += (good + cracked) * slurry
        taken = (good + cracked) * (slab + slurry)
        if piece is some(id) { pieces.get_or_insert(id, 0) -= taken } else { uncut -= taken }
      }
      :set_aside(_) => {
        pieces[entry.id] = 100
        uncut -= 100
      }
      :discarded(lump) => {
        lost.get_or_insert(lump.cause, 0) += 100
        uncut -= 100
      }
      :finished(cause) => lost.get_or_insert(cause, 0) += replace(edit uncut, 0)
      :piece_scrapped(Scrapping { piece, cause }) => {
        lost.get_or_insert(cause, 0) += pieces.swap_remove(piece) else panic("it was set aside")
      }
      :slabs_broke(Breakage { batch, count, fault }) => {
        stone = count * slab_litres[batch]
        slabs -= stone
        if fault == :handling { in_yard += stone } else { lost.get_or_insert(:flaws, 0) += stone }
      }
      :cut_down(Cutting { batch, pile, count, .. }) => {
        slab_litres[entry.id] = millimetres[batch] / 5
        saved = count * 2 * slab_litres[entry.id]
        slabs += saved
        if pile == :rejects { lost.get_or_insert(:flaws, 0) -= saved } else { in_yard -= saved }
        if pile == :good {
          slabs -= count * slab_litres[batch]
          in_yard += count * slab_litres[batch]
        }
      }
      :slabs_sold(_) | :piece_sold(_) => {}
    }
  }

  [
    slabs,
    pieces.values().sum(),
    blade,
    lost.get(:shape) else 0,
    lost.get(:flaws) else 0,
    in_yard,
    uncut,
  ]
}

test "the tally agrees with a plain model, and survives saving" (steps: List<Step>) {
  var block = block_after([])
  for step in steps {
    block.apply(change_for(step)) catch _ { continue }
    expect block.tally().shares().map(share => share.volume.units) == model(block.entries)
  }

  expect json.try_decode<Block>(json.encode(block)) == block

  // Removals leave gaps in the ids, and closing them changes nothing else.
  closed = block.renumbered()
  expect closed.entries.map(entry => entry.id) == List.filled_by(block.entries.size, i => i + 1)
  expect closed.tally() == block.tally()
  expect closed.ledger.batches.values() == block.ledger.batches.values()
  expect closed.ledger.pieces.values() == block.ledger.pieces.values()
}
