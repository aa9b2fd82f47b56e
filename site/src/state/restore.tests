// Every test of restoring is here, from choosing the file to what the book has afterwards.
import json
import test_tabs { BrowserTab, css, open_tab }
import ../rules/backup { Backup }
import ../rules/block { Block, replay }
import ../rules/entry { Entry, PieceSale, Sawing, Scrapping, SlabSale, Work }
import ../rules/fixtures { block_after, block_of_24, five_tonnes, march, offcut, sawn }
import ../rules/measures { Cut }
import ../rules/terms { Terms }
import ../steps {
  cards, choose_backup, download, open_empty_book, open_new_block, restore_book, saw, store_block,
  visit_every_screen, volumes,
}

with test_tabs

const restored = "The backup is restored."
const failed = "The restore failed"

test "a backup carries the book to another browser, and replaces what was there" {
  office = open_new_block()
  saw(office, 10, 3)
  office.click("Settings")
  for margin in ["30", "35"] {
    office.type("Margin on slab sales (%)", margin)
    office.click("Save terms")
  }

  text = download(office, "Download a backup")
  phone = open_tab("/", browser: "phone")
  choose_backup(phone, text)
  expect phone.has_text(css("dialog"), "It has 1 block. They'll replace the 36 blocks")
  phone.click("Cancel")
  expect phone.is_visible("Start my own book")

  choose_backup(phone, text)
  phone.click("Replace my book")
  expect phone.value("Margin on slab sales (%)") == "35"
  phone.visit("/blocks")
  expect phone.count(css("tbody tr")) == 1
  phone.click("B-1")
  expect volumes(phone) == "0.800 0.000 0.260 0.000 0.240 0.000 0.700 = 2.000"
}

test "a backup that has more slabs than stone is refused" {
  tab = open_new_block()
  saw(tab, 10, 3)
  text = download(tab, "Download a backup")
  choose_backup(tab, text.replace(`"good":10`, `"good":18`))
  expect tab.is_visible("That isn't a Yield Book backup, or it's damaged. Nothing has changed.")
  expect download(tab, "Download a backup") == text
}

test "a restore with no room fails and leaves my book, and with room it replaces all of it" {
  set_time_limit(120s)
  tab = open_tab("/")
  restore_book(tab, [block_of_24("Q", 24)], yard_terms: Terms { selling_rate: 60 })
  tab.reload()

  is_full = each(true, false)
  tab.set_storage_full(is_full)
  restore_book(tab, [block_of_24("R", 12)], yard_terms: Terms { selling_rate: 100 })
  expect tab.has_text(css(".toasts"), restored) == not is_full
  expect tab.has_text(css(".toasts"), failed) == is_full
  for _ in 0..2 {
    expect (cards(tab, parts: [:title, :ceiling]), tab.value("Slabs sell at (₹/sq ft)"))
      == if is_full {
        ("Q, Pay at most ₹3,220 a tonne", "60.00")
      } else {
        ("R, Pay at most ₹2,393 a tonne", "100.00")
      }

    tab.reload()
  }
}

fn in_order(whole: Backup) -> Backup {
  Backup { ..whole, blocks: whole.blocks.sorted_by(block => block.id[..]) }
}

fn book_in(tab: BrowserTab) -> Backup {
  in_order(Backup.read(download(tab, "Download a backup")) else panic("it wrote a backup"))
}

// What may be wrong with a book before it's restored.
type Trouble = untroubled | unreadable_block | unsaved_change

test "whatever is restored over whatever book, every tab has all of the one that the page says" {
  set_time_limit(180s)
  (trouble, is_full) = (each(Trouble.all), each(true, false))
  (shared, unreadable) = (block_of_24("P", 20), block_of_24("U", 6))
  backup = Backup {
    yard_terms: Terms { selling_rate: 100, margin: 30 },
    blocks: each<List<Text>>([], ["P", "R", "U"]).map(quarry => block_of_24(quarry, 12)),
  }

  // The first version of the page saved this book.
  tab = open_empty_book()
  tab.store(:unsent, "terms", `{"selling_rate":60}`)
  mine = Backup { yard_terms: Terms { selling_rate: 60 }, blocks: [shared, block_of_24("Q", 24)] }
  for block in mine.blocks { store_block(tab, block) }
  if trouble == :unreadable_block { tab.store_file("blocks/{unreadable.id}", "torn".bytes) }
  if trouble == :unsaved_change {
    tab.visit("/blocks/{shared.id}")
    tab.set_storage_full(true)
    tab.click("Reopen the block")
  }

  (before, other) = (book_in(tab), open_tab("/settings"))
  tab.set_storage_full(is_full)
  restore_book(tab, backup.blocks, yard_terms: backup.yard_terms)
  expect tab.has_text(css(".toasts"), restored) == not is_full
  expect tab.has_text(css(".toasts"), failed) == is_full
  expect book_in(other) == if is_full { mine } else { backup }

  // The next save brings back nothing of the other book.
  tab.set_storage_full(false)
  wanted = if is_full { before } else { backup }
  expect book_in(tab) == wanted
  tab.click("Save terms")
  tab.reload()
  expect book_in(tab) == wanted
  expect tab.count(css("main [role=alert]")) == Int(is_full and trouble == :unreadable_block)
}

test "restoring says that it will erase a block that couldn't be read" {
  tab = open_empty_book()
  tab.store_file("blocks/broken", "not a block".bytes)
  choose_backup(tab, download(tab, "Download a backup"))
  expect tab.has_text(css("dialog"), "It will also erase 1 saved block that couldn't be read")
}

test "the question before a restore counts every saved block that goes" {
  set_time_limit(120s)
  tab = open_empty_book()
  empty = download(tab, "Download a backup")
  for (readable, unreadable) in [(0, 0), (2, 0), (0, 1), (1, 3)] {
    for i in 0..readable + unreadable {
      text = if i < readable { json.encode(Block("{i}", five_tonnes())) } else { "not a block" }
      tab.store_file("blocks/{i}", text.bytes)
    }

    choose_backup(tab, empty)
    counts = tab.texts(css("dialog p")).join(" ").words().list().filter_map(word => word.to_int())
    tab.click("Replace my book")
    expect counts.sum() == readable + unreadable
    for i in 0..readable + unreadable { expect tab.stored_file("blocks/{i}") is none }
  }
}

test "a restored book that has no blocks doesn't get the sample, if the visit is forgotten" {
  tab = open_tab("/")
  restore_book(tab, [])
  tab.store(:local, "has_visited", none)
  tab.visit("/")
  expect tab.is_visible("Explore a sample yard")
}

test "a block's id is refused just if no address could hold it" {
  set_time_limit(120s)
  (id, has_address) = each(
    (".", false),
    ("..", false),
    ("a/../b?c#d", false),
    ("...", true),
    ("%2e", true),
    ("a/b?c#d", true),
  )
  block = block_after([sawn(20, 0)])
  tab = open_tab("/settings")
  blocks: List<Block> = [replay(id, block.purchase, block.entries)]
  choose_backup(tab, json.encode(Backup { yard_terms: Terms {}, blocks }))
  is_refused = tab.has_text(css(".toasts"), "it's damaged. Nothing has changed.")
  expect is_refused == not has_address
  if is_refused { return }
  tab.click("Replace my book")
  visit_every_screen(tab, ["Red Hill"])
}

test "a restored block whose entry has the largest id takes another" {
  (block, largest) = (block_after([sawn(1, 0)]), `"id":9223372036854775807,`)
  text = json.encode(Backup { yard_terms: Terms {}, blocks: [block] })
  tab = open_tab("/settings")
  if each(true, false) {
    choose_backup(tab, text.replace(`"id":1,`, largest))
    tab.click("Replace my book")
  } else {
    // An earlier version of the page restored it.
    tab.store_file("blocks/B-1", json.encode(block).replace(`"id":1,`, largest).bytes)
  }

  tab.visit("/blocks/B-1")
  saw(tab, 2, 0)
  tab.reload()
  expect volumes(tab) == "0.240 0.000 0.060 0.000 0.000 0.000 1.700 = 2.000"
}

test "whatever ids a restored log has, it keeps its stock and goes on taking entries" {
  set_time_limit(180s)
  last = each(Int.max_value(), Int.max_value() - 1, 1_000_000_000_000, 999_999_999_999)
  cut = Cut { length: 100, width: 50, thickness: 40, kerf: 10 }
  works: List<Work> = [
    :set_aside(offcut),
    :set_aside(offcut),
    :sawn(Sawing { cut, good: 3, cracked: 0, piece: last - 5 }),
    :slabs_sold(SlabSale { batch: last - 3, count: 1, rate: 70 }),
    :piece_sold(PieceSale { piece: last - 4, amount: 100 }),
    :piece_scrapped(Scrapping { piece: last - 5, cause: :flaws }),
  ]
  log = List.filled_by(6, i => Entry { id: last - 5 + i, day: march(2), work: works[i] })
  tab = open_tab("/settings")
  restore_book(tab, [replay("B-1", five_tonnes(), log)])
  tab.visit("/blocks/B-1")
  saw(tab, 4, 0)
  saw(tab, 5, 0)

  // What it then saves can be restored too.
  choose_backup(tab, download(tab, "Download a backup"))
  tab.click("Replace my book")
  tab.visit("/blocks/B-1")
  expect volumes(tab) == "0.780 0.100 0.195 0.000 0.025 0.000 0.900 = 2.000"
  expect tab.texts(css(".stock li > div > span")) == ["2 slabs", "4 slabs", "5 slabs"]
}
