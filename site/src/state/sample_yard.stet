// When the sample yard comes and goes. It never joins a block of the yard's own.
import storage
import ../sample
import ./book
import ./calendar

live has_visited = storage.slot("has_visited", false)

pub live is_shown = book.blocks.any(sample.is_sample)

task greet {
  run while not book.is_loading

  if @has_visited.value { return }
  @has_visited.set(true)

  // A browser that's killed may forget a visit, and keep a restored book that has no blocks.
  if book.is_unused { show() }
}

pub fn show() {
  if not book.blocks.is_empty() { return }
  for block in sample.blocks(calendar.today) { book.put(block) }
}

pub fn clear() {
  for block in book.blocks.filter(sample.is_sample) { book.remove(block) }
}
