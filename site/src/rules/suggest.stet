// The likeliest next entry, to save the foreman some typing.
import ./batch { Batch }
import ./block { Block }
import ./entry { Breakage, Cutting, Pile, Sawing, SlabSale, Work }
import ./ledger { Piece }
import ./measures { Cut }

// The saw is usually left as it was. A block's first slabs are the size of its face.
pub fn sawing(block: Block, standard: Cut) -> Work {
  size = block.purchase.size
  cuts = block.entries.filter_map(entry => {
    if entry.work is :sawn(Sawing { cut, piece: none, .. }) { some(cut) } else { none }
  })

  cut = cuts.last() else Cut { ..standard, length: size.length, width: size.width }
  :sawn(Sawing { cut, good: 0, cracked: 0 })
}

pub fn sawing_of_piece(id: Int, piece: Piece, standard: Cut) -> Work {
  cut = Cut { ..standard, length: piece.size.length, width: piece.size.width }
  :sawn(Sawing { cut, good: 0, cracked: 0, piece: id })
}

pub fn slab_sale(id: Int, batch: Batch) -> Work {
  :slabs_sold(SlabSale { batch: id, count: batch.in_stock, rate: 0 })
}

pub fn breakage(id: Int) -> Work {
  :slabs_broke(Breakage { batch: id, count: 0, fault: :handling })
}

pub fn cutting(id: Int, batch: Batch, pile: Pile) -> Work {
  Cut { length, width, .. } = batch.cut
  :cut_down(Cutting { batch: id, pile, count: batch.count(pile), length, width, per_slab: 1 })
}
