import test_tabs { BrowserTab, css, open_tab }
import ./rules/fixtures { block_of_24 }
import ./rules/terms { Terms }
import ./steps { restore_book }

with test_tabs

const restored = "The backup is restored."
const failed = "The restore failed"

// Each quarry's highest price, and the rate that slabs sell at.
fn prices(tab: BrowserTab) -> Text {
  tab.click("Quarries")
  cards = tab.texts(css("article h3, .ceiling strong")).join(": ")
  tab.click("Settings")
  "{cards}, selling at {tab.value("Slabs sell at (₹/sq ft)")}"
}

test "a restore with no room fails and leaves my book, and with room it replaces all of it" {
  set_time_limit(120s)
  tab = open_tab("/")
  restore_book(tab, [block_of_24("Q", 24)], yard_terms: Terms { selling_rate: 60 })
  tab.reload()

  is_full = each(true, false)
  tab.set_storage_full(is_full)
  restore_book(tab, [block_of_24("R", 12)], yard_terms: Terms { selling_rate: 100 })
  expect tab.has_text(css(".toasts"), restored) == not is_full
  expect tab.has_text(css(".toasts"), failed) == is_full
  for _ in 0..2 {
    expect prices(tab)
      == if is_full {
        "Q: Pay at most ₹3,220 a tonne, selling at 60.00"
      } else {
        "R: Pay at most ₹2,393 a tonne, selling at 100.00"
      }

    tab.reload()
  }
}
