import test_tabs { BrowserTab, css, open_tab }
import ./rules/backup { Backup }
import ./rules/fixtures { block_of_24 }
import ./rules/terms { Terms }
import ./steps { cards, download, open_empty_book, restore_book, store_block }

with test_tabs

const restored = "The backup is restored."
const failed = "The restore failed"

test "a restore with no room fails and leaves my book, and with room it replaces all of it" {
  set_time_limit(120s)
  tab = open_tab("/")
  restore_book(tab, [block_of_24("Q", 24)], yard_terms: Terms { selling_rate: 60 })
  tab.reload()

  is_full = each(true, false)
  tab.set_storage_full(is_full)
  restore_book(tab, [block_of_24("R", 12)], yard_terms: Terms { selling_rate: 100 })
  expect tab.has_text(css(".toasts"), restored) == not is_full
  expect tab.has_text(css(".toasts"), failed) == is_full
  for _ in 0..2 {
    expect (cards(tab, parts: [:title, :ceiling]), tab.value("Slabs sell at (₹/sq ft)"))
      == if is_full {
        ("Q, Pay at most ₹3,220 a tonne", "60.00")
      } else {
        ("R, Pay at most ₹2,393 a tonne", "100.00")
      }

    tab.reload()
  }
}

fn in_order(book: Backup) -> Backup {
  Backup { ..book, blocks: book.blocks.sorted_by(block => block.id[..]) }
}

fn book_in(tab: BrowserTab) -> Backup {
  in_order(Backup.read(download(tab, "Download a backup")) else panic("it wrote a backup"))
}

// What may be wrong with a book before it's restored.
type Trouble = untroubled | unreadable_block | unsaved_change

test "whatever is restored over whatever book, every tab has all of the one that the page says" {
  set_time_limit(180s)
  (trouble, is_full) = (each(Trouble.all), each(true, false))
  (shared, unreadable) = (block_of_24("P", 20), block_of_24("U", 6))
  backup = Backup {
    yard_terms: Terms { selling_rate: 100, margin: 30 },
    blocks: each<List<Text>>([], ["P", "R", "U"]).map(quarry => block_of_24(quarry, 12)),
  }

  // The first version of the page saved this book.
  tab = open_empty_book()
  tab.store(:unsent, "terms", `{"selling_rate":60}`)
  mine = Backup { yard_terms: Terms { selling_rate: 60 }, blocks: [shared, block_of_24("Q", 24)] }
  for block in mine.blocks { store_block(tab, block) }
  if trouble == :unreadable_block { tab.store_file("blocks/{unreadable.id}", "torn".bytes) }
  if trouble == :unsaved_change {
    tab.visit("/blocks/{shared.id}")
    tab.set_storage_full(true)
    tab.click("Reopen the block")
  }

  (before, other) = (book_in(tab), open_tab("/settings"))
  tab.set_storage_full(is_full)
  restore_book(tab, backup.blocks, yard_terms: backup.yard_terms)
  expect tab.has_text(css(".toasts"), restored) == not is_full
  expect tab.has_text(css(".toasts"), failed) == is_full
  expect book_in(other) == if is_full { mine } else { backup }

  // The next save brings back nothing of the other book.
  tab.set_storage_full(false)
  wanted = if is_full { before } else { backup }
  expect book_in(tab) == wanted
  tab.click("Save terms")
  tab.reload()
  expect book_in(tab) == wanted
  expect tab.count(css("main [role=alert]")) == Int(is_full and trouble == :unreadable_block)
}
