import test_tabs { BrowserTab, css, open_tab }
import ./rules/quarry
import ./rules/terms { Terms }
import ./steps { add_block, fill_in_block, saw }

test "the sample shows that the cheapest tonne can be the dearest slab" {
  made = blocks(Date.of(2027, 1, 9) else panic("that's a date"))
  expect quarry.rank(made, Terms {}).map(quarry => quarry.name)
    == ["Dholpur Beige", "Bijolia Grey", "Bansi Pink", "Karauli Red"]
  expect made.any(block => block.stage() == :sawing)
}

test "clearing the sample keeps the yard's own blocks, and it doesn't come back" with test_tabs {
  tab = open_tab("/blocks")
  expect tab.is_visible("1–25 of 36")
  add_block(tab, "Red Hill")
  tab.click("Start my own book")
  tab.visit("/blocks")
  tab.reload()
  expect tab.texts(css("tbody td:nth-child(2)")) == ["Red Hill"]
  expect not tab.is_visible("Start my own book")
}

const clearing = "Saving your own block clears the sample yard."

test "saving a block of my own clears the sample, and the form says so first" with test_tabs {
  set_time_limit(120s)
  tab = open_tab("/")
  fill_in_block(tab, "Dholpur Beige")
  expect tab.is_visible(clearing)
  tab.type("Weight (t)", "0")
  tab.click("Save block")
  expect tab.count(css(".field-error")) == 1
  tab.click("Cancel")
  expect tab.is_visible("1–25 of 36")

  add_block(tab, "Dholpur Beige")
  for _ in 0..2 {
    tab.click("Blocks")
    expect tab.texts(css("tbody td:first-child")) == ["B-1"]
    tab.click("Quarries")
    expect not tab.is_visible("This is a sample yard.")
    expect tab.texts(css("article"))
      == ["Dholpur Beige It has 1 block in the yard, and will be judged once one is finished."]
    tab.reload()
  }

  tab.click("Add a block")
  expect tab.is_visible("Save block") and not tab.is_visible(clearing)
}

test "a sample block's purchase can't be corrected, but its log is free to try" with test_tabs {
  set_time_limit(120s)
  tab = open_tab("/blocks/sample-34")
  expect tab.texts(css("h1")) == ["Block S-35 Partly sawn"]
  expect tab.has_text(css("main"), "can't be corrected, since it will be erased")
  tab.click("Change")
  expect tab.is_disabled("Correct the details")
  tab.press("escape")

  entries = tab.count(css(".log li"))
  saw(tab, 1, 0)
  expect tab.count(css(".log li")) == entries + 1

  // Renaming would correct the quarry of each of its blocks.
  tab.click("Bijolia Grey")
  expect tab.is_disabled("Rename")
    and tab.has_text(css("main"), "can't be renamed, since it will be erased")
}
