import test_tabs { css, open_tab }
import ./rules/quarry
import ./rules/terms { Terms }
import ./steps { add_block }

test "the sample shows that the cheapest tonne can be the dearest slab" {
  made = blocks(Date.of(2027, 1, 9) else panic("that's a date"))
  expect quarry.rank(made, Terms {}).map(quarry => quarry.name)
    == ["Dholpur Beige", "Bijolia Grey", "Bansi Pink", "Karauli Red"]
  expect made.any(block => block.stage() == :sawing)
}

test "clearing the sample keeps the yard's own blocks, and it doesn't come back" with test_tabs {
  tab = open_tab("/blocks")
  expect tab.is_visible("1–25 of 36")
  add_block(tab, "Red Hill")
  tab.click("Start my own book")
  tab.visit("/blocks")
  tab.reload()
  expect tab.texts(css("tbody td:nth-child(2)")) == ["Red Hill"]
  expect not tab.is_visible("Start my own book")
}
