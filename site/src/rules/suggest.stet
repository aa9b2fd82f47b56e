// The likeliest next entry, to save the foreman some typing.
import ./block { Block }
import ./entry { Sawing, Work }
import ./measures { Cut }

// The saw is usually left as it was. A block's first slabs are the size of its face.
pub fn sawing(block: Block, standard: Cut) -> Work {
  size = block.purchase.size
  last = block.ledger.batches.values().last_where(batch => batch.sawing.piece is none)
  cut = last?.sawing.cut else Cut { ..standard, length: size.length, width: size.width }
  :sawn(Sawing { cut, good: 0, cracked: 0 })
}
