import test_tabs { css }
import ../steps { add_block, open_empty_book, saw, sell_slabs, set_aside }

with test_tabs

test "the stock of every block is listed, and can be sold from the list" {
  tab = open_empty_book()
  tab.click("Stock")
  expect tab.is_visible("Slabs and pieces wait here until they're sold.")

  add_block(tab, "Red Hill")
  saw(tab, 10, 3)
  add_block(tab, "Bluff")
  saw(tab, 5, 0, thickness: 15)
  set_aside(tab)
  tab.click("Stock")
  sell_slabs(tab, "Sell 5 slabs from B-2", "2", "50")
  expect tab.texts(css("hgroup p"))
    == ["13 slabs to sell, covering 279.9 sq ft. Sales so far come to ₹2,153."]
  expect tab.texts(css("tbody td:nth-child(-n+4)"))
      .chunks(4)
      .map(cells => cells.join(" | "))
      .sorted()
    == [
      "10 slabs | 200 × 100 cm × 40 mm | Red Hill | B-1",
      "3 slabs | 200 × 100 cm × 15 mm | Bluff | B-2",
      "A piece | 100 × 50 × 20 cm | Bluff | B-2",
    ]
}
