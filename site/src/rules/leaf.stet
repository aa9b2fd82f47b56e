// What the browser keeps of the book. The blocks and the terms are leaves of one collection, since
// only changes to one collection are saved all or none.
import json { Json }
import ./block { Block, Purchase, replay }
import ./entry { Entry }
import ./terms { Terms }

// A blank stands where a restore has erased a block.
pub type Leaf = block(Block) | terms(Terms) | blank

// A block's key is its id, which is never empty.
pub const terms_key = ""

pub fn Leaf.as_block(self) -> Block? {
  if self is :block(block) { block } else { none }
}

// A block has just the fields that it had when the collection held nothing else.
pub data SavedLeaf {
  id: Text? = none,
  purchase: Purchase? = none,
  entries: List<Entry>? = none,
  yard_terms: Terms? = none,
  is_blank: Bool? = none,
}

pub Leaf is StandIn {
  fn stand_in(self) -> SavedLeaf {
    match self {
      :block(block) => SavedLeaf { id: block.id, purchase: block.purchase, entries: block.entries }
      :terms(yard_terms) => SavedLeaf { yard_terms }
      :blank => SavedLeaf { is_blank: true }
    }
  }

  fn from_stand_in(take saved: SavedLeaf) -> Leaf? {
    match saved {
      SavedLeaf { id: some(id), purchase: some(purchase), entries: some(entries), .. } =>
        :block(replay(id, purchase, entries) catch _ { return none })
      SavedLeaf { yard_terms: some(yard_terms), .. } => :terms(yard_terms)
      SavedLeaf { is_blank: some(true), .. } => :blank
      else => none
    }
  }
}

pub Leaf is Json
