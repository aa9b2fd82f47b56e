// What a block has given, and how much of that is still in the yard.
import ./batch { Batch, count_in }
import ./block { Block }
import ./entry { Pile }
import ./ledger { Piece }
import ./measures { Rupees }

pub type Goods = slabs(Batch) | piece(Piece)

// `id` is the entry that made the goods.
pub data Item { key id: Int, goods: Goods }

pub fn items(block: Block) -> List<Item> {
  // All that's unsold is listed, and nothing else.
  spec ledger = block.ledger
  claim every item in result {
    match item.goods {
      :slabs(batch) => ledger.batches.get(item.id) == batch and batch.in_stock > 0
      :piece(piece) => ledger.pieces.get(item.id) == piece and piece.left > 0 and not piece.is_sold
    }
  }

  claim every id, batch in ledger.batches {
    batch.in_stock == 0 or result.has(Item { id, goods: :slabs(batch) })
  }

  claim every id, piece in ledger.pieces {
    piece.left == 0 or piece.is_sold or result.has(Item { id, goods: :piece(piece) })
  }

  var found = List<Item>()
  for id, batch in block.ledger.batches {
    if batch.in_stock > 0 { found.push(Item { id, goods: :slabs(batch) }) }
  }

  for id, piece in block.ledger.pieces {
    if piece.is_in_stock() { found.push(Item { id, goods: :piece(piece) }) }
  }

  found
}

// Rejects or broken slabs, which can't be sold until they've been cut down.
pub data Spoiled { id: Int, batch: Batch, pile: Pile }

pub fn spoiled(block: Block) -> List<Spoiled> {
  // All that's left of them is listed, and nothing else.
  claim every one in result {
    block.ledger.batches.get(one.id) == one.batch
      and one.pile != :good
      and count_in(one.batch, one.pile.place()) > 0
  }

  claim every id, batch in block.ledger.batches {
    (batch.rejects == 0 or result.has(Spoiled { id, batch, pile: :rejects }))
      and (batch.broken == 0 or result.has(Spoiled { id, batch, pile: :broken }))
  }

  var found = List<Spoiled>()
  for id, batch in block.ledger.batches {
    if batch.rejects > 0 { found.push(Spoiled { id, batch, pile: :rejects }) }
    if batch.broken > 0 { found.push(Spoiled { id, batch, pile: :broken }) }
  }

  found
}

// The areas are in square centimetres.
pub data Output {
  good: Int = 0,
  cracked: Int = 0,
  area: Int = 0,
  unsold: Int = 0,
  unsold_area: Int = 0,
  takings: Rupees = 0,
}

pub fn output(blocks: [Block]) -> Output {
  var sum = Output {}
  for block in blocks {
    sum.takings += block.entries.sum(entry => block.takings_from(entry.work))
    for _, batch in block.ledger.batches {
      sum.good += batch.good()
      sum.cracked += batch.rejects
      sum.area += batch.good_area
      sum.unsold += batch.in_stock
      sum.unsold_area += batch.in_stock * batch.cut.area()
    }
  }

  sum
}
