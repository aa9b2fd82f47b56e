import test_tabs { css, open_tab }
import ../steps { add_block, drawing, open_empty_book, volumes }

with test_tabs

test "a new block is all uncut" {
  tab = open_empty_book()
  add_block(tab, "Red Hill")
  expect tab.texts(css("h1")) == ["Block B-1 Not sawn"]
  expect tab.texts(css("hgroup p")) == ["Red Hill · 200 × 100 × 100 cm · 5 t · bought 1 Mar 2024"]
  expect volumes(tab) == "0.000 0.000 0.000 0.000 0.000 2.000 = 2.000"
  expect drawing(tab) == "uncut 520"
  expect tab.is_visible("Nothing has been cut from this block yet.")
}

test "a block that has gone says so" {
  expect open_tab("/blocks/gone").is_visible("This block isn't in the book")
}
