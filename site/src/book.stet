// The yard's blocks and terms, which are saved in the browser and shared between its tabs.
import locale
import page
import storage
import time { Date }
import unicode
import widgets/toasts
import ./rules/backup { Backup }
import ./rules/block { Block, Change, Purchase, QuarryName }
import ./rules/quarry { Quarry }
import ./rules/terms { Terms }
import ./sample

live saved_blocks = storage.records<Block>("blocks", shows_notice: false)
live saved_terms = storage.slot("terms", Terms {}, area: :unsent, shows_notice: false)
live has_visited = storage.slot("has_visited", false)

pub live is_loading = @saved_blocks.is_loading

pub live cannot_save =
  @saved_blocks.has_failed or @saved_blocks.is_unavailable or @saved_terms.has_failed

pub live unreadable_count = @saved_blocks.unreadable.size
pub live has_unreadable_terms = @saved_terms.is_unreadable
pub live has_sample = @blocks.any(sample.is_sample)
pub live blocks = @saved_blocks.all.values()
live short_of_ids = @blocks.filter(block => block.is_short_of_ids())
pub live yard_terms = @saved_terms.value
pub live quarries = quarry.rank(@blocks, @yard_terms)

// A real purchase takes no number, spelling or freight from the sample.
pub live own_blocks = @blocks.filter(block => not sample.is_sample(block))
pub live own_quarries = if @has_sample { quarry.rank(@own_blocks, @yard_terms) } else { @quarries }

pub var today = local_date()

// The page may be left open in the yard's office for days.
task follow_the_date {
  loop {
    await sleep(1m)
    @today = local_date()
  }
}

fn local_date() -> Date {
  locale.local_date(Clock.now()) else panic("the clock has no date")
}

// Returns false if the browser couldn't save them.
pub fn set_terms(new: Terms) -> Bool {
  @saved_terms.set(new)
  not @saved_terms.has_failed
}

pub fn find(id: Str) -> Block? { @saved_blocks.all.get(id) }

pub fn find_quarry(name: Str) -> Quarry? { @quarries.first_where(quarry => quarry.is_named(name)) }

pub fn find_own_quarry(name: Str) -> Quarry? {
  @own_quarries.first_where(quarry => quarry.is_named(name))
}

// A quarry keeps its spelling, unless the block with `own_id` is its only one.
pub fn spelling_of(name: Str, own_id: Str = "") -> Text {
  if find_own_quarry(name) is some(known) and known.blocks.any(block => block.id != own_id) {
    return known.name
  }

  unicode.trim(name)
}

// Whether any of the yard's own blocks but the one with `own_id` has this mark.
pub fn is_mark_taken(mark: Str, own_id: Str) -> Bool {
  wanted = unicode.name_key(mark)
  @own_blocks.any(block => block.id != own_id and unicode.name_key(block.purchase.mark) == wanted)
}

// Returns the new block's id.
pub fn add(purchase: Purchase) -> Text {
  id = page.uuid()
  clear_sample()
  @saved_blocks.set(id, Block(id, purchase))
  id
}

pub fn change(id: Str, wanted: Change) {
  @saved_blocks.change(id, block => {
    if wanted is :correct_purchase(_) and sample.is_sample(block) {
      panic("a sample block's purchase can't be corrected")
    }

    block.apply(wanted)
  })
}

pub fn rename_quarry(renamed: Quarry, name: QuarryName) {
  for block in renamed.blocks {
    if sample.is_sample(block) { continue }
    change(block.id, :correct_purchase(Purchase { ..block.purchase, quarry: name })) catch _ {
      panic("no entry depends on the quarry's name")
    }
  }
}

pub fn strike(block: Block, entry_id: Int) {
  change(block.id, :strike(entry_id))
  offer_undo("Removed an entry from block {block.purchase.mark}.", block, find(block.id))
}

pub fn remove(block: Block) {
  @saved_blocks.remove(block.id)
  offer_undo("Deleted block {block.purchase.mark}.", block, none)
}

// Undo puts back the whole block, so it's refused if that would erase anything done since.
action offer_undo(message: Text, before: Block, after: Block?) {
  overlap if running

  // A backup can have a mark twice, and putting that back as it was does no harm.
  was_shared = is_mark_taken(before.purchase.mark, before.id)

  // Nor does putting an older book that has both kinds of block back just as it was.
  mixed_book = if would_mix(before) { some(@saved_blocks.all) } else { none }
  if not await toasts.show_with_button(message, "Undo") { return }
  mixes = would_mix(before) and mixed_book != @saved_blocks.all
  if find(before.id) != after {
    toasts.show("That can't be undone, because the block has changed since.", kind: :error)
  } else if not was_shared and is_mark_taken(before.purchase.mark, before.id) {
    toasts.show("That can't be undone, because another block now has its number.", kind: :error)
  } else if mixes and sample.is_sample(before) {
    toasts.show("That can't be undone, because the book now has blocks of your own.", kind: :error)
  } else {
    if mixes {
      clear_sample()
      toasts.show("Your block is back, so the sample yard has been cleared.")
    }

    @saved_blocks.set(before.id, before)
  }
}

// Whether the book has blocks, and none of them is real or made up as this one is.
fn would_mix(block: Block) -> Bool {
  not @blocks.is_empty()
    and @blocks.all(other => sample.is_sample(other) != sample.is_sample(block))
}

pub fn restore(from: Backup) {
  for id in @saved_blocks.all.keys() + @saved_blocks.unreadable { @saved_blocks.remove(id) }
  for block in from.blocks { @saved_blocks.set(block.id, block) }
  @saved_terms.set(from.yard_terms)
}

// It isn't part of restoring, since an earlier version of the page may have restored the block.
task keep_ids_to_spare {
  restart on @short_of_ids

  for block in @short_of_ids { @saved_blocks.set(block.id, block.renumbered()) }
}

task greet_with_sample {
  run while not @saved_blocks.is_loading

  if @has_visited.value { return }
  @has_visited.set(true)
  add_sample()
}

pub fn add_sample() {
  if not @blocks.is_empty() { return }
  for block in sample.blocks(@today) { @saved_blocks.set(block.id, block) }
}

pub fn clear_sample() {
  for block in @blocks.filter(sample.is_sample) { @saved_blocks.remove(block.id) }
}
