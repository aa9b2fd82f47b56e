// Adds the yard's own blocks, and renames their quarries.
import page
import ../rules/block { Block, Purchase, QuarryName }
import ../rules/quarry { Quarry }
import ../sample
import ./book
import ./sample_yard

// Returns the new block's id.
pub fn add(purchase: Purchase) -> Text {
  id = page.uuid()
  sample_yard.clear()
  book.put(Block(id, purchase))
  id
}

pub fn rename_quarry(renamed: Quarry, name: QuarryName) {
  for block in renamed.blocks {
    if sample.is_sample(block) { continue }
    book.change(block.id, :correct_purchase(Purchase { ..block.purchase, quarry: name })) catch _ {
      panic("no entry depends on the quarry's name")
    }
  }
}
