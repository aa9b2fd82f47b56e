import test_tabs { css, open_tab }
import ../steps { fill_in_sawing, finish, open_new_block, saw, sell_slabs, set_aside, volumes }

with test_tabs

const ten_slabs = "Sell 10 slabs, 200 × 100 cm × 40 mm"

test "a block's figures follow its slabs through to their sale" {
  tab = open_new_block()
  saw(tab, 10, 3)
  set_aside(tab)
  sell_slabs(tab, ten_slabs, "4", "90")  // 8 m² is 86.111 sq ft.
  expect tab.texts(css(".stock li > div"))
    == ["6 slabs 200 × 100 cm × 40 mm", "A piece 100 × 50 × 20 cm"]
  expect tab.is_visible("Sold 4 slabs for ₹7,750")
    and tab.is_visible("Known once the block is finished")

  tab.click("Sell A piece, 100 × 50 × 20 cm")
  tab.type("Sold for (₹)", "450")
  tab.click("Save entry")
  finish(tab)
  expect tab.count(css(".stock li")) == 1

  // At 37 mm a slab, the 1,000 sound litres give 25.025 standard slabs, and sawing all 1,300 costs
  // 4,538 rupees. So each costs (15,000 + 4,538 − 300) ÷ 25.025. With the piece, 1,100 are sound.
  expect tab.texts(css(".stats > div")) == [
    "Cost, delivered ₹15,000 ₹2,500 + ₹500 freight a tonne",
    "Good slabs 10 215.3 sq ft, and 3 rejects",
    "Sales so far ₹8,200 6 slabs still to sell",
    "Cost of a standard slab ₹769 55.0% sound stone",
    "Paid for waste ₹8,250 Blade ₹1,950 Awkward shape ₹4,500 Flaws ₹1,800",
  ]
}

test "no more slabs are sold than there are, and sold slabs can't be taken out of the log" {
  tab = open_new_block()
  saw(tab, 10, 3)
  tab.click(ten_slabs)
  tab.type("Rate (₹/sq ft)", "100")
  expect tab.is_visible("That's 215.3 sq ft for ₹21,528.")
  tab.type("Slabs sold", "11")
  expect tab.is_visible("The batch has only 10 slabs left to sell.")
  tab.type("Slabs sold", "10")
  tab.click("Save entry")
  expect tab.is_visible("No slabs or pieces from this block are in stock.")

  tab.click("Remove: Sawed 10 good slabs and 3 rejects")
  expect tab.has_text(css(".toasts"), "That would break “Sold 10 slabs for ₹21,528”")
  expect tab.count(css(".log li")) == 2
}

test "a piece is sawn into slabs, and the rest of it scrapped" {
  tab = open_new_block()
  set_aside(tab)
  tab.click("Saw A piece, 100 × 50 × 20 cm")
  fill_in_sawing(tab, 2, 1)
  expect tab.has_text(css(".preview"), "0.025 m³ of the piece is left.")
  tab.click("Save entry")
  expect volumes(tab) == "0.040 0.025 0.015 0.000 0.020 0.000 1.900 = 2.000"

  tab.click("Scrap Part of a piece, 0.025 m³ left of 100 × 50 × 20 cm")
  tab.click("Save entry")
  expect volumes(tab) == "0.040 0.000 0.015 0.025 0.020 0.000 1.900 = 2.000"
}

test "a sale isn't booked to slabs that another tab has logged in place of the chosen ones" {
  tab = open_new_block()
  saw(tab, 10, 0)
  tab.click(ten_slabs)
  tab.type("Rate (₹/sq ft)", "90")
  other = open_tab(tab.address())
  other.click("Remove: Sawed 10 good slabs")
  saw(other, 12, 0, thickness: 15)
  expect not tab.is_visible("Save entry")
  expect tab.texts(css(".stock li > div")) == ["12 slabs 200 × 100 cm × 15 mm"]
}

test "everything that's done with stock looks like a button, and only Sell stands out" {
  set_time_limit(120s)
  tab = open_new_block()
  saw(tab, 10, 3)
  set_aside(tab)
  expect tab.texts(css(".spoiled button:not(.ghost, .primary)")) == ["Cut down"]
  for address in [tab.address(), "/stock"] {
    tab.visit(address)
    expect tab.texts(css(".buttons button:not(.ghost, .primary)")).sorted()
      == ["Broke", "Cut down", "Saw", "Scrap"]
    expect tab.texts(css(".buttons .primary")) == ["Sell", "Sell"]
  }
}
