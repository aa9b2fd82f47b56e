// What a foreman does on the page, for the page tests to share.
import test_tabs { BrowserTab, open_tab }

with test_tabs

pub fn open_empty_book() -> BrowserTab {
  tab = open_tab("/blocks")
  tab.click("Start my own book")
  tab
}

pub fn type_size(tab: BrowserTab, length: Str, width: Str, height: Str) {
  tab.type("Length (cm)", length)
  tab.type("Width (cm)", width)
  tab.type("Height (cm)", height)
}

// The block is 2 m³ and 5 tonnes, so each millimetre sawn from its face is 2 litres.
pub fn fill_in_block(tab: BrowserTab, quarry: Str, price: Str = "2500", day: Str = "2024-03-01") {
  tab.visit("/blocks")
  tab.click("Add a block")
  tab.type("Quarry", quarry)
  tab.type("Bought on", day)
  type_size(tab, "200", "100", "100")
  tab.type("Weight (t)", "5")
  tab.type("Price (₹/t)", price)
  tab.type("Freight (₹/t)", "500")
}

pub fn add_block(tab: BrowserTab, quarry: Str, price: Str = "2500", day: Str = "2024-03-01") {
  fill_in_block(tab, quarry, price: price, day: day)
  tab.click("Save block")
}
