import json
import test_tabs { css, open_tab }
import ./rules/block { replay }

with test_tabs

// The sample yard thirty times over, which is years of work for a busy one.
fn large_backup() -> Text {
  year = sample.blocks(Date.of(2024, 6, 1) else panic("that's a date"))
  var many = List<Block>()
  for round in 0..30 {
    for one in year {
      mark = "{round}-{one.purchase.mark}"
      many.push(replay(mark, Purchase { ..one.purchase, mark }, one.entries))
    }
  }

  json.encode(Backup { yard_terms: Terms {}, blocks: many })
}

test "a book of a thousand blocks opens, and takes a new entry" {
  set_time_limit(180s)
  tab = open_tab("/settings")
  tab.add_file("large.json", "application/json", large_backup().bytes)
  tab.type(css("input[type=file]"), "large.json")
  tab.click("Replace my book")
  tab.visit("/blocks")
  expect tab.is_visible("1–25 of 1,080")

  tab.visit("/blocks/7-S-36")
  tab.click("Finish the block")
  tab.click("Save entry")
  expect tab.texts(css("h1")) == ["Block 7-S-36 Finished"]
  tab.click("Quarries")
  expect tab.count(css(".cards article")) == 4
}
