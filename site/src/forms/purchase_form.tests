import test_tabs { css }
import ../rules/fixtures { five_tonnes }
import ../rules/measures { Price }
import ../steps { add_block, fill_in_block, open_empty_book, store_block }

with test_tabs

test "a new block is listed, and is still there after a reload" {
  tab = open_empty_book()
  fill_in_block(tab, " Red Hill ")
  expect tab.is_visible("That's 2.000 m³ of stone for ₹15,000, delivered.")
  tab.click("Save block")
  tab.reload()
  tab.visit("/blocks")
  expect tab.texts(css("tbody td"))
    == ["B-1", "Red Hill", "1 Mar 2024", "5 t", "₹2,500", "Not sawn", "", "", ""]
}

test "a half-filled form says what's missing, and saves nothing" {
  tab = open_empty_book()
  tab.click("Blocks")
  tab.click("Add a block")
  tab.type("Length (cm)", "2.5")
  tab.click("Save block")
  expect tab.texts(css(".field-error"))
    == ["Enter a name of 1 to 40 characters.", "Enter a whole number."]
      + List.filled(5, Text("This is required."))
  tab.click("Cancel")
  expect tab.is_visible("No blocks yet. Add one as it comes off the truck.")
}

test "each block has a number of its own" {
  tab = open_empty_book()
  add_block(tab, "Red Hill")
  fill_in_block(tab, "Red Hill")
  expect tab.value("Block number") == "B-2"
  tab.type("Block number", "b-1")
  tab.click("Save block")
  expect tab.texts(css(".field-error")) == ["Another block has this number."]
}

test "a block can't be bought in the future" {
  tab = open_empty_book()
  add_block(tab, "Red Hill", day: "2999-01-01")
  expect tab.count(css(".field-error")) == 1
}

test "a weight that doesn't suit the size is questioned" {
  tab = open_empty_book()
  fill_in_block(tab, "Red Hill")
  expect not tab.is_visible(css(".alert.warning"))
  tab.type("Weight (t)", "50")
  expect tab.has_text(css(".alert.warning"), "They come to 25 t a cubic metre")
}

test "picking a known quarry fills in its freight" {
  tab = open_empty_book()
  add_block(tab, "Red Hill")
  tab.visit("/blocks")
  tab.click("Add a block")
  tab.type("Quarry", "red")
  tab.click(css("[role=option]"))
  expect (tab.value("Quarry"), tab.value("Freight (₹/t)")) == ("Red Hill", "500.00")

  tab.type("Freight (₹/t)", "620")
  tab.type("Quarry", "red hill")
  expect tab.value("Freight (₹/t)") == "620"
}

test "a price can be typed with its comma" {
  tab = open_empty_book()
  fill_in_block(tab, "Red Hill", price: "2,500")
  expect tab.is_visible("That's 2.000 m³ of stone for ₹15,000, delivered.")
}

test "a new quarry doesn't keep the freight of one whose name it starts with" {
  tab = open_empty_book()
  add_block(tab, "Red Hill")
  tab.visit("/blocks")
  tab.click("Add a block")
  tab.type("Quarry", "Red Hill")
  tab.type("Quarry", "Red Hill North")
  expect tab.value("Freight (₹/t)") == ""
}

table Name | typed: Str  | freight: Str {
  hill     | "Red Hill"  | "500.00"
  vale     | "vale"      | "650.00"
  unknown  | "Vale East" | ""
}

test "the freight is the named quarry's or else blank, unless the foreman has typed one" {
  set_time_limit(120s)
  tab = open_empty_book()
  for (quarry, freight) in [("Red Hill", Price(500)), ("Vale", 650)] {
    store_block(tab, Block(quarry, Purchase { ..five_tonnes(), mark: quarry, quarry, freight }))
  }

  tab.click("Add a block")
  is_typed = each(false, true)
  if is_typed { tab.type("Freight (₹/t)", "620") }
  for first in Name.all {
    for second in Name.all {
      tab.type("Quarry", first.typed)
      tab.type("Quarry", second.typed)
      expect tab.value("Freight (₹/t)") == if is_typed { "620" } else { second.freight }
    }
  }
}
