import test_tabs { BrowserTab, css, open_tab }
import time { Date }
import ./rules/block { Block, replay }
import ./rules/entry { Count }
import ./rules/fixtures { block_of_24 }
import ./rules/terms { Terms }
import ./steps { cards, restore_book }

with test_tabs

const good_slabs: List<Count> = [8, 8, 8, 8, 24, 24, 24, 24, 22, 20, 18, 16]

fn bought_in(month: Int, good: Count) -> Block {
  block_of_24("Q", good, day: Date.of(2026, month, 1) else panic("that's a month"))
}

fn monthly_blocks() -> List<Block> { List.filled_by(12, i => bought_in(i + 1, good_slabs[i])) }

// Restores the blocks, sees that their quarry's page and card have one trend, and stays on the
// card.
fn show_trend(tab: BrowserTab, blocks: List<Block>, yard_terms: Terms = Terms {}) {
  restore_book(tab, blocks, yard_terms: yard_terms)
  tab.visit("/quarry?name=Q")
  trend = tab.texts(css("h1 .badge"))
  tab.click("Quarries")
  expect tab.texts(css(".quality .badge")) == trend
}

test "a quarry that's getting worse is down, however bad its first blocks were" {
  set_time_limit(120s)
  (tab, year) = (open_tab("/"), monthly_blocks())
  card = "₹603, 70.3% sound Down 18.5 points, Pay at most ₹3,168 a tonne"
  show_trend(tab, year)
  expect cards(tab) == card
  show_trend(tab, year[4..])
  expect cards(tab) == card
  show_trend(tab, year, yard_terms: Terms { recent_blocks: 2 })
  expect cards(tab).contains("Down 14.8 points")
  expect tab.has_text(css(".trend-note"), "in the 2 finished blocks bought just before them")
}

test "a trend looks back to a whole day's blocks, or to as many as there are" {
  set_time_limit(120s)
  tab = open_tab("/")
  var year = monthly_blocks()
  show_trend(tab, year[..6])
  expect cards(tab).contains("sound Up 29.6 points,")
  show_trend(tab, year[..4])
  expect cards(tab).contains("29.6% sound,")

  late = bought_in(5, good_slabs[3])
  year[3] = replay("late", late.purchase, late.entries)
  show_trend(tab, year)
  expect cards(tab).contains("Down 6.7 points")
}
