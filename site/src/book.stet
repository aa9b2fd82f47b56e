// The yard's blocks and terms, which are saved in the browser and shared between its tabs.
import locale
import page
import storage
import time { Date }
import unicode
import ./rules/block { Block, Change, Purchase }
import ./rules/quarry
import ./rules/terms { Terms }
import ./sample

live saved_blocks = storage.records<Block>("blocks")
live saved_terms = storage.slot("terms", Terms {}, area: :unsent)
live has_visited = storage.slot("has_visited", false)

pub live is_loading = @saved_blocks.is_loading
pub live has_sample = @blocks.any(sample.is_sample)
pub live blocks = @saved_blocks.all.values()
pub live yard_terms = @saved_terms.value
pub live quarries = quarry.rank(@blocks, @yard_terms)

pub var today = local_date()

// The page may be left open in the yard's office for days.
task follow_the_date {
  loop {
    await sleep(1m)
    @today = local_date()
  }
}

fn local_date() -> Date {
  locale.local_date(Clock.now()) else panic("the clock has no date")
}

pub fn find(id: Str) -> Block? { @saved_blocks.all.get(id) }

pub fn find_by_mark(mark: Str) -> Block? {
  @blocks.first_where(block => unicode.name_key(block.purchase.mark) == unicode.name_key(mark))
}

// Returns the new block's id.
pub fn add(purchase: Purchase) -> Text {
  id = page.uuid()
  @saved_blocks.set(id, Block(id, purchase))
  id
}

pub fn change(id: Str, wanted: Change) { @saved_blocks.change(id, block => block.apply(wanted)) }

task greet_with_sample {
  run while not @saved_blocks.is_loading

  if @has_visited.value { return }
  @has_visited.set(true)
  if @blocks.is_empty() { add_sample() }
}

pub fn add_sample() {
  for block in sample.blocks(@today) { @saved_blocks.set(block.id, block) }
}

pub fn clear_sample() {
  for block in @blocks.filter(sample.is_sample) { @saved_blocks.remove(block.id) }
}
