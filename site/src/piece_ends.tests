import test_tabs { BrowserTab, css, open_tab }
import ./rules/entry { Work }
import ./rules/fixtures { big_piece, block_after }
import ./rules/measures { Cuboid }
import ./steps { open_empty_book, press, store_block }

with test_tabs

const closed = "Another tab has changed how much of that piece is left, so nothing was saved."

fn open_block(works: [Work]) -> BrowserTab {
  tab = open_empty_book()
  store_block(tab, block_after(works))
  tab.visit("/blocks/B-1")
  tab
}

fn saw_nine(tab: BrowserTab, is_from_piece: Bool) {
  if is_from_piece { press(tab, "Saw A piece") } else { tab.click("Log sawing") }
  tab.type("Good slabs", "9")
  tab.click("Save entry")
}

fn last_line(tab: BrowserTab) -> Text? { tab.texts(css(".log li > div:first-of-type")).last() }

test "a piece isn't sold as whole once another tab has sawn most of it" {
  set_time_limit(120s)
  is_from_piece = each(true, false)
  tab = open_block([big_piece])
  press(tab, "Sell A piece")
  tab.type("Sold for (₹)", "2200")
  other = open_tab("/blocks/B-1")
  saw_nine(other, is_from_piece)
  expect tab.is_visible("Save entry") == not is_from_piece
  expect tab.has_text(css("body"), closed) == is_from_piece
  expect not other.has_text(css("body"), closed)
  if is_from_piece {
    expect tab.count(css(".log li")) == 2 and not tab.has_text(css(".log"), "Sold")
  } else {
    tab.click("Save entry")
    expect last_line(other) == "Sold a piece for ₹2,200 200 × 100 × 37 cm"
  }
}

test "the log says what was left of a piece that's sold or scrapped" {
  set_time_limit(120s)
  (is_sawn, is_sold) = (each(true, false), each(true, false))
  tab = open_block([big_piece])
  if is_sawn { saw_nine(tab, true) }
  tab.click(css(".stock li:last-child button", text: if is_sold { "Sell" } else { "Scrap" }))
  if is_sold { tab.type("Sold for (₹)", "200") }
  tab.click("Save entry")
  title = if is_sold { "Sold a piece for ₹200" } else { "Scrapped a piece for awkward shape" }
  expect last_line(tab)
    == "{title} {if is_sawn { "0.074 m³ left of " } else { "" }}200 × 100 × 37 cm"
  expect not tab.has_text(css("body"), closed)
}
