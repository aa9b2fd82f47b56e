import test_tabs { css, open_tab }
import ../rules/fixtures { big_piece }
import ../steps {
  finish, log_lines, open_new_block, open_stored_block, press, saw, saw_piece, volumes,
}

with test_tabs

test "correcting an entry works the whole block out again" {
  tab = open_new_block()
  saw(tab, 10, 0)
  finish(tab)
  tab.click("Correct: Sawed 10 good slabs")
  expect tab.value("Good slabs") == "10"
  tab.type("Cracked rejects", "5")
  tab.click("Save entry")
  expect volumes(tab) == "0.800 0.000 0.300 0.500 0.400 0.000 0.000 = 2.000"
  expect tab.count(css(".log li")) == 2
}

test "a correction that breaks a later entry names it" {
  tab = open_new_block()
  saw(tab, 10, 0)
  saw(tab, 8, 0)
  tab.click("Correct: Sawed 10 good slabs")
  tab.type("Good slabs", "13")
  expect tab.has_text(css(".alert"), "That would break “Sawed 8 good slabs”")
  expect tab.is_disabled("Save entry")
}

test "reopening a block turns its trim back into uncut stone, and can be undone" {
  tab = open_new_block()
  saw(tab, 10, 0)
  finish(tab)
  tab.click("Reopen the block")
  expect volumes(tab) == "0.800 0.000 0.200 0.000 0.000 0.000 1.000 = 2.000"
  tab.click("Undo")
  expect volumes(tab) == "0.800 0.000 0.200 1.000 0.000 0.000 0.000 = 2.000"
}

test "a correction closes if another tab removes its entry" {
  tab = open_new_block()
  saw(tab, 10, 0)
  tab.click("Correct: Sawed 10 good slabs")
  other = open_tab(tab.address())
  other.click("Remove: Sawed 10 good slabs")
  expect not tab.is_visible("Save entry")

  saw(other, 5, 0)
  expect not tab.is_visible("Save entry")
}

test "the log says what was left of a piece that's sold or scrapped" {
  set_time_limit(120s)
  (is_sawn, is_sold) = (each(true, false), each(true, false))
  tab = open_stored_block([big_piece])
  if is_sawn { saw_piece(tab, 9) }
  tab.click(css(".stock li:last-child button", text: if is_sold { "Sell" } else { "Scrap" }))
  if is_sold { tab.type("Sold for (₹)", "200") }
  tab.click("Save entry")
  title = if is_sold { "Sold a piece for ₹200" } else { "Scrapped a piece for awkward shape" }
  expect log_lines(tab).last()
    == "{title} {if is_sawn { "0.074 m³ left of " } else { "" }}200 × 100 × 37 cm"
  expect not tab.has_text(css("body"), "Another tab has changed")
}

test "a scrapping takes whatever a corrected sawing leaves of its piece" {
  set_time_limit(120s)
  tab = open_stored_block([big_piece])
  saw_piece(tab, 9)
  press(tab, "Scrap Part of a piece")
  tab.click("Flaws, such as cracks or clay seams")
  tab.click("Save entry")
  press(tab, "Correct: Sawed 9 good slabs")
  tab.type("Good slabs", "5")
  tab.click("Save entry")
  expect log_lines(tab).last() == "Scrapped a piece for flaws 0.370 m³ left of 200 × 100 × 37 cm"
  expect volumes(tab) == "0.300 0.000 0.070 0.000 0.370 0.000 1.260 = 2.000"
}
