import test_tabs { BrowserTab, css }
import ../steps {
  add_block, break_slabs, cards, cut_slabs_down, fill_in_block, finish, handling, open_empty_book,
  open_finished_block, open_new_block, press, saw_thirties, sell_slabs, type_size,
}

with test_tabs

fn paid(tab: BrowserTab) -> Text { tab.texts(css(".stats .waste > *")).join(", ") }

// From a block's page, this reads its quarry's page and the only card, and comes back.
fn quarry_line(tab: BrowserTab) -> Text {
  tab.click(css("hgroup a"))
  on_page = tab.texts(css(".waste")).join(", ")
  expect cards(tab, parts: [:waste]) == on_page
  tab.back()
  on_page
}

test "a block's waste is paid for as it's made" {
  set_time_limit(120s)
  tab = open_new_block()
  expect paid(tab) == "Paid for waste, ₹0, So far. Uncut stone isn't waste"
  saw_thirties(tab, 24, 0)
  expect paid(tab) == "Paid for waste, ₹2,520, Blade ₹2,520, So far. Uncut stone isn't waste"
  expect quarry_line(tab) == ""
  finish(tab)
  expect paid(tab) == "Paid for waste, ₹4,200, Blade ₹2,520, Awkward shape ₹1,680"
  expect quarry_line(tab) == "Waste costs ₹840 a tonne"
  expect cards(tab, parts: [:cost, :ceiling]) == "₹477, Pay at most ₹4,460 a tonne"
}

test "cutting down rejects takes back some of their cost, until it's removed" {
  set_time_limit(120s)
  tab = open_finished_block(12, 12)
  half_cracked = "Paid for waste, ₹9,600, Blade ₹2,520, Awkward shape ₹1,680, Flaws ₹5,400"
  expect paid(tab) == half_cracked
  expect quarry_line(tab) == "Waste costs ₹1,920 a tonne"

  cut_slabs_down(tab, "12 rejects", 12, 1, 120, 100)
  expect paid(tab) == "Paid for waste, ₹6,360, Blade ₹2,520, Awkward shape ₹1,680, Flaws ₹2,160"
  expect quarry_line(tab) == "Waste costs ₹1,272 a tonne"

  press(tab, "Remove: Cut down")
  expect paid(tab) == half_cracked
  expect quarry_line(tab) == "Waste costs ₹1,920 a tonne"
}

test "a piece isn't waste, kept or sold, until it's scrapped" {
  set_time_limit(120s)
  tab = open_new_block()
  saw_thirties(tab, 14, 0)
  tab.click("Set aside a piece")
  type_size(tab, "200", "100", "37")
  tab.click("Save entry")
  finish(tab)
  with_piece = "Paid for waste, ₹3,150, Blade ₹1,470, Awkward shape ₹1,680"
  expect paid(tab) == with_piece
  expect quarry_line(tab) == "Waste costs ₹630 a tonne"

  sell_slabs(tab, "Sell 14 slabs, 200 × 100 cm × 30 mm", "14", "75")
  press(tab, "Sell A piece")
  tab.type("Sold for (₹)", "2000")
  tab.click("Save entry")
  expect tab.is_visible("No slabs or pieces from this block are in stock.")
  expect paid(tab) == with_piece
  expect quarry_line(tab) == "Waste costs ₹630 a tonne"

  press(tab, "Remove: Sold a piece")
  press(tab, "Scrap A piece")
  tab.click("Flaws, such as cracks or clay seams")
  tab.click("Save entry")
  expect paid(tab) == "Paid for waste, ₹8,700, Blade ₹1,470, Awkward shape ₹1,680, Flaws ₹5,550"
  expect quarry_line(tab) == "Waste costs ₹1,740 a tonne"
}

// Exactly, they're 2,521.68, 1,681.12 and 5,403.60.
test "the kinds of waste are rounded so that they add up" {
  set_time_limit(120s)
  tab = open_empty_book()
  add_block(tab, "Red Hill", price: "2502")
  saw_thirties(tab, 12, 12)
  finish(tab)
  expect paid(tab) == "Paid for waste, ₹9,606, Blade ₹2,522, Awkward shape ₹1,681, Flaws ₹5,403"
  expect quarry_line(tab) == "Waste costs ₹1,921 a tonne"
}

test "a quarry's waste is that of the blocks that it's judged on, each at its own price" {
  set_time_limit(120s)
  tab = open_finished_block(24, 0)
  fill_in_block(tab, "Red Hill", price: "1500", day: "2024-03-02")
  tab.type("Weight (t)", "4")
  tab.click("Save block")
  saw_thirties(tab, 12, 12)
  expect quarry_line(tab) == "Waste costs ₹840 a tonne"
  finish(tab)
  expect paid(tab) == "Paid for waste, ₹5,120, Blade ₹1,344, Awkward shape ₹896, Flaws ₹2,880"
  expect quarry_line(tab) == "Waste costs ₹1,036 a tonne"

  tab.click("Settings")
  tab.type(css("form > div:last-of-type input"), "1")
  tab.click("Save terms")
  tab.back()
  expect quarry_line(tab) == "Waste costs ₹1,280 a tonne"
}

test "thin slabs and the yard's losses cost the block more, and never its quarry" {
  set_time_limit(120s)
  tab = open_finished_block(24, 0)
  press(tab, "Correct: Sawed")
  tab.type("Good slabs", "48")
  tab.type("Thickness (mm)", "11.5")
  tab.click("Save entry")
  break_slabs(tab, "48 slabs", 4, handling)
  expect paid(tab)
    == "Paid for waste, ₹7,410, Blade ₹5,040, Awkward shape ₹1,680, Lost in the yard ₹690"
  expect quarry_line(tab) == "Waste costs ₹840 a tonne"
}
