import test_tabs { css, open_tab }
import ../steps { add_block, drawing, open_empty_book, open_new_block, saw, volumes }

with test_tabs

test "a new block is all uncut" {
  tab = open_empty_book()
  add_block(tab, "Red Hill")
  expect tab.texts(css("h1")) == ["Block B-1 Not sawn"]
  expect tab.texts(css("hgroup p")) == ["Red Hill · 200 × 100 × 100 cm · 5 t · bought 1 Mar 2024"]
  expect volumes(tab) == "0.000 0.000 0.000 0.000 0.000 0.000 2.000 = 2.000"
  expect drawing(tab) == "uncut 520"
  expect tab.is_visible("Nothing has been cut from this block yet.")
}

test "a block that has gone says so" {
  expect open_tab("/blocks/gone").is_visible("This block isn't in the book")
}

test "a block's size can be corrected, but not to less than has been cut from it" {
  tab = open_new_block()
  saw(tab, 10, 0)
  tab.click("Change")
  tab.click("Correct the details")
  tab.type("Height (cm)", "40")
  tab.click("Save block")
  expect tab.has_text(css(".form-error"), "It needs 1.000 m³ of stone, and only 0.800 m³ is left.")

  tab.type("Height (cm)", "80")
  tab.click("Save block")
  expect volumes(tab) == "0.800 0.000 0.200 0.000 0.000 0.000 0.600 = 1.600"
}
