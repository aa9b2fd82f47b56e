// What the screens look up in the book: its quarries, and the marks and spellings in use.
import unicode
import ../rules/quarry { Quarry }
import ../rules/ranking { rank }
import ../sample { is_sample }
import ./book
import ./sample_yard

pub live quarries = rank(book.blocks, book.yard_terms)

// A real purchase takes no number, spelling or freight from the sample.
pub live own_blocks = book.blocks.filter(block => not is_sample(block))

pub live own_quarries = if sample_yard.is_shown {
  rank(@own_blocks, book.yard_terms)
} else {
  @quarries
}

pub fn find_quarry(name: Str) -> Quarry? { @quarries.first_where(quarry => quarry.is_named(name)) }

pub fn find_own_quarry(name: Str) -> Quarry? {
  @own_quarries.first_where(quarry => quarry.is_named(name))
}

// A quarry keeps its spelling, unless the block with `own_id` is its only one.
pub fn spelling_of(name: Str, own_id: Str = "") -> Text {
  if find_own_quarry(name) is some(known) and known.blocks.any(block => block.id != own_id) {
    return known.name
  }

  unicode.trim(name)
}

// Whether any of the yard's own blocks but the one with `own_id` has this mark.
pub fn is_mark_taken(mark: Str, own_id: Str) -> Bool {
  wanted = unicode.name_key(mark)
  @own_blocks.any(block => block.id != own_id and unicode.name_key(block.purchase.mark) == wanted)
}
