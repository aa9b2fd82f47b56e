// The yard's blocks and terms, which are saved in the browser and shared between its tabs.
import locale
import page
import storage
import time { Date }
import unicode
import ../rules/block { Block, Change, Purchase, QuarryName }
import ../rules/leaf { Leaf, terms_key }
import ../rules/quarry { Quarry }
import ../rules/terms { Terms }
import ../sample

internal const collection = "blocks"

internal live leaves = storage.records<Leaf>(collection, shows_notice: false)
live has_visited = storage.slot("has_visited", false)

// Earlier versions of the page kept the terms here. They count until the book has its own.
live older_terms = storage.slot("terms", Terms {}, area: :unsent)
live has_terms = @leaves.all.has(terms_key) or @leaves.unreadable.has(terms_key)

pub live is_loading = @leaves.is_loading
pub live cannot_save = @leaves.has_failed or @leaves.is_unavailable
pub live unreadable_count = @leaves.unreadable.count(key => key != terms_key)

pub live has_unreadable_terms = if @has_terms {
  @leaves.unreadable.has(terms_key)
} else {
  @older_terms.is_unreadable
}

pub live yard_terms = match @leaves.all.get(terms_key) {
  some(:terms(kept)) => kept
  else => if @has_terms { Terms {} } else { @older_terms.value }
}

pub live has_sample = @blocks.any(sample.is_sample)
pub live blocks = @leaves.all.values().filter_map(leaf => leaf.as_block())
live short_of_ids = @blocks.filter(block => block.is_short_of_ids())
pub live quarries = quarry.rank(@blocks, @yard_terms)

// A real purchase takes no number, spelling or freight from the sample.
pub live own_blocks = @blocks.filter(block => not sample.is_sample(block))
pub live own_quarries = if @has_sample { quarry.rank(@own_blocks, @yard_terms) } else { @quarries }

pub var today = local_date()

// The page may be left open in the yard's office for days.
task follow_the_date {
  loop {
    await sleep(1m)
    @today = local_date()
  }
}

fn local_date() -> Date {
  locale.local_date(Clock.now()) else panic("the clock has no date")
}

// Returns false if the browser couldn't save them.
pub fn set_terms(new: Terms) -> Bool {
  @leaves.set(terms_key, :terms(new))
  await is_on_disk(@leaves)
}

// Waits for the latest changes, and returns whether they were saved.
internal fn is_on_disk(kept: storage.records<Leaf>) -> Bool {
  if kept.has_failed {
    // That stays true until a save works, so nothing but time shows that this one hasn't.
    await race(() => await until kept.is_saved, () => await sleep(3s))
  } else {
    await until kept.is_saved or kept.has_failed
  }

  kept.is_saved
}

pub fn find(id: Str) -> Block? { (try @leaves.all.get(id)).as_block() }

internal fn put(block: Block) { @leaves.set(block.id, :block(block)) }

internal fn remove(block: Block) { @leaves.remove(block.id) }

pub fn find_quarry(name: Str) -> Quarry? { @quarries.first_where(quarry => quarry.is_named(name)) }

pub fn find_own_quarry(name: Str) -> Quarry? {
  @own_quarries.first_where(quarry => quarry.is_named(name))
}

// A quarry keeps its spelling, unless the block with `own_id` is its only one.
pub fn spelling_of(name: Str, own_id: Str = "") -> Text {
  if find_own_quarry(name) is some(known) and known.blocks.any(block => block.id != own_id) {
    return known.name
  }

  unicode.trim(name)
}

// Whether any of the yard's own blocks but the one with `own_id` has this mark.
pub fn is_mark_taken(mark: Str, own_id: Str) -> Bool {
  wanted = unicode.name_key(mark)
  @own_blocks.any(block => block.id != own_id and unicode.name_key(block.purchase.mark) == wanted)
}

// Returns the new block's id.
pub fn add(purchase: Purchase) -> Text {
  id = page.uuid()
  clear_sample()
  put(Block(id, purchase))
  id
}

pub fn change(id: Str, wanted: Change) {
  @leaves.change(id, leaf => {
    :block(block) = edit leaf else return
    if wanted is :correct_purchase(_) and sample.is_sample(block) {
      panic("a sample block's purchase can't be corrected")
    }

    block.apply(wanted)
  })
}

pub fn rename_quarry(renamed: Quarry, name: QuarryName) {
  for block in renamed.blocks {
    if sample.is_sample(block) { continue }
    change(block.id, :correct_purchase(Purchase { ..block.purchase, quarry: name })) catch _ {
      panic("no entry depends on the quarry's name")
    }
  }
}

// It isn't part of restoring, since an earlier version of the page may have restored the block.
task keep_ids_to_spare {
  restart on @short_of_ids

  for block in @short_of_ids { put(block.renumbered()) }
}

task greet_with_sample {
  run while not @leaves.is_loading

  if @has_visited.value { return }
  @has_visited.set(true)

  // A browser that's killed may forget a visit, and keep a restored book that has no blocks.
  if not @has_terms { add_sample() }
}

pub fn add_sample() {
  if not @blocks.is_empty() { return }
  for block in sample.blocks(@today) { put(block) }
}

pub fn clear_sample() {
  for block in @blocks.filter(sample.is_sample) { remove(block) }
}
