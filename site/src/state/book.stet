// The yard's blocks and terms, which are saved in the browser and shared between its tabs.
import storage
import ../rules/block { Block, Change }
import ../rules/leaf { Leaf, terms_key }
import ../rules/terms { Terms }
import ../sample

internal const collection = "blocks"

internal live leaves = storage.records<Leaf>(collection, shows_notice: false)

pub live is_loading = @leaves.is_loading
pub live cannot_save = @leaves.has_failed or @leaves.is_unavailable
pub live unreadable_count = @leaves.unreadable.count(key => key != terms_key)
pub live blocks = @leaves.all.values().filter_map(leaf => leaf.as_block())

pub fn find(id: Str) -> Block? { (try @leaves.all.get(id)).as_block() }

internal fn put(block: Block) { @leaves.set(block.id, :block(block)) }

internal fn remove(block: Block) { @leaves.remove(block.id) }

pub fn change(id: Str, wanted: Change) {
  @leaves.change(id, leaf => {
    :block(block) = edit leaf else return
    if not sample.allows(block, wanted) { panic("a sample block's purchase can't be corrected") }
    block.apply(wanted)
  })
}

live short_of_ids = @blocks.filter(block => block.is_short_of_ids())

// It isn't part of restoring, since an earlier version of the page may have restored the block.
task keep_ids_to_spare {
  restart on @short_of_ids

  for block in @short_of_ids { put(block.renumbered()) }
}

// Terms that can't be read give way to the starting guesses.
data KeptTerms { value: Terms = Terms {}, is_unreadable: Bool = false }

// Saving the settings or restoring a backup gives the book terms of its own.
live own_terms: KeptTerms? = match @leaves.all.get(terms_key) {
  some(:terms(value)) => KeptTerms { value }
  some(_) => KeptTerms {}
  none => if @leaves.unreadable.has(terms_key) { KeptTerms { is_unreadable: true } } else { none }
}

// Earlier versions of the page kept the terms here. They count until the book has its own.
live older = storage.slot("terms", Terms {}, area: :unsent)

live kept_terms = @own_terms
  else KeptTerms { value: @older.value, is_unreadable: @older.is_unreadable }

pub live yard_terms = @kept_terms.value
pub live has_unreadable_terms = @kept_terms.is_unreadable

// Whether nothing has been put in the book, not even a backup that has no blocks.
internal live is_unused = @blocks.is_empty() and @own_terms is none

// Returns false if the browser couldn't save them.
pub fn set_terms(new: Terms) -> Bool {
  @leaves.set(terms_key, :terms(new))
  await is_on_disk(@leaves)
}

// Waits for the latest changes, and returns whether they were saved.
internal fn is_on_disk(kept: storage.records<Leaf>) -> Bool {
  if kept.has_failed {
    // That stays true until a save works, so nothing but time shows that this one hasn't.
    await race(() => await until kept.is_saved, () => await sleep(3s))
  } else {
    await until kept.is_saved or kept.has_failed
  }

  kept.is_saved
}
