// Removes an entry or a block, and offers to put the block back as it was.
import widgets/toasts
import ../rules/block { Block }
import ../sample { is_sample }
import ./book
import ./lookup
import ./sample_yard

pub fn strike_entry(block: Block, entry_id: Int) {
  book.change(block.id, :strike(entry_id))
  offer("Removed an entry from block {block.purchase.mark}.", block)
}

pub fn delete_block(block: Block) {
  book.remove(block)
  offer("Deleted block {block.purchase.mark}.", block)
}

type Outcome = put_back | replace_sample | refused(reason: Literal)

// Undo puts back the whole block. Its first three columns say whether that would erase something
// done to the block since, give two blocks one mark, or mix sample blocks with the yard's own.
table outcome(erases: Bool, shares_mark: Bool, mixes: Bool, is_sample: Bool) -> Outcome {
  true | _    | _     | _     => :refused("the block has changed since")
  _    | true | _     | _     => :refused("another block now has its number")
  _    | _    | true  | true  => :refused("the book now has blocks of your own")
  _    | _    | true  | false => :replace_sample
  _    | _    | false | _     => :put_back
}

// The book as it bears on putting one block back.
data Surroundings {
  in_its_place: Block?,
  is_mark_taken: Bool,
  // The book's blocks, if it has some and none is of this one's kind.
  other_kind: Map<Text, Block>?,
}

fn Surroundings.of(block: Block) -> Surroundings {
  is_other_kind =
    not book.blocks.is_empty() and book.blocks.all(other => is_sample(other) != is_sample(block))
  Surroundings {
    in_its_place: book.find(block.id),
    is_mark_taken: lookup.is_mark_taken(block.purchase.mark, block.id),
    other_kind: if is_other_kind { Map.of(book.blocks, other => (other.id, other)) } else { none },
  }
}

// Only what has happened since the removal counts. A backup can have a mark twice, or both kinds of
// block, and putting that back just as it was does no harm.
fn outcome_for(block: Block, then: Surroundings, now: Surroundings) -> Outcome {
  outcome(
    erases: now.in_its_place != then.in_its_place,
    shares_mark: now.is_mark_taken and not then.is_mark_taken,
    mixes: now.other_kind is not none and now.other_kind != then.other_kind,
    is_sample: is_sample(block),
  )
}

// `before` is the block as it was before the removal.
action offer(message: Text, before: Block) {
  overlap if running

  then = Surroundings.of(before)
  if not await toasts.show_with_button(message, "Undo") { return }
  match outcome_for(before, then, Surroundings.of(before)) {
    :refused(reason) => toasts.show("That can't be undone, because {reason}.", kind: :error)
    :put_back => book.put(before)
    :replace_sample => {
      sample_yard.clear()
      toasts.show("Your block is back, so the sample yard has been cleared.")
      book.put(before)
    }
  }
}
