// What an open form takes for granted about its block, which another tab may change.
import ./block { Block }
import ./entry { Entry, Work }
import ./ledger { Piece }

// The makers of slabs or a piece are kept whole, since an entry that's removed may give its id to a
// new one. A correction needs only that its entry is still there.
pub type Basis =
  | nothing
  | entry(id: Int)
  | slabs(makers: List<Entry>)
  | piece(maker: Entry, was: Piece?)

// The basis of a form for some new work.
pub fn Basis.of(block: Block, work: Work) -> Basis {
  id = match work {
    :slabs_sold(_) | :slabs_broke(_) | :cut_down(_) => return :slabs(makers_of_slabs(block, work))
    :set_aside(_) | :discarded(_) | :finished(_) => return :nothing
    :sawn(sawing) => sawing.piece else return :nothing
    :piece_sold(sale) => sale.piece
    :piece_scrapped(scrapping) => scrapping.piece
  }

  :piece(entry_with(block, id) else return :nothing, block.ledger.pieces.get(id))
}

// Slabs that were cut down get their thickness from further back, so those entries count too.
fn makers_of_slabs(block: Block, work: Work) -> List<Entry> {
  var makers = List<Entry>(), batch = work.batch()
  while batch is some(id) and entry_with(block, id) is some(maker) {
    makers.push(maker)
    batch = if maker.work is :cut_down(cutting) { cutting.batch } else { none }
  }

  makers
}

fn entry_with(block: Block, id: Int) -> Entry? {
  block.entries.first_where(entry => entry.id == id)
}

pub type Upset = entry_changed | piece_changed

// It's none while the basis holds. The number of slabs is no part of it, since a form for slabs
// says how many it takes, but a piece is priced or scrapped as it stood.
pub fn Basis.upset_in(self, block: Block) -> Upset? {
  match self {
    :entry(id) if entry_with(block, id) is none => :entry_changed
    :slabs(makers) if makers.any(maker => not block.entries.has(maker)) => :entry_changed
    :piece(maker, _) if not block.entries.has(maker) => :entry_changed
    :piece(maker, was) if block.ledger.pieces.get(maker.id) != was => :piece_changed
    else => none
  }
}
