import test_tabs { css, open_tab }
import ../steps {
  add_block, add_finished_block, drawing, finish, open_empty_book, saw, type_size, volumes,
}

with test_tabs

test "a quarry's stone is shown at the standard thickness, beside what the blade really took" {
  tab = open_empty_book()
  add_block(tab, "R&D / Sons?")
  saw(tab, 32, 4, thickness: 15)
  finish(tab)
  add_block(tab, "r&d / sons?")
  tab.click("R&D / Sons?")
  expect tab.texts(css("header hgroup p")) == ["2 blocks bought, weighing 10 t"]

  // 30 parts in 37 of the 1,600 sound and 200 cracked litres survive the standard blade.
  expect volumes(tab) == "1.297 0.000 0.341 0.200 0.162 0.000 = 2.000"
  expect drawing(tab) == "slabs 337, blade 89, shape 52, flaws 42"
  expect tab.has_text(css(".note"), "the blade took 0.720 m³")
  expect tab.texts(css(".stats dt + dd")) == ["80.0%", "93.1 sq ft", "₹532", "₹2,500"]
  expect tab.texts(css("tbody td:nth-last-child(-n+2)")).sorted() == ["", "", "80.0%", "₹532"]
  expect tab.attribute(css(".dot"), "aria-label")
    == "R&D / Sons?, 1 Mar 2024: 80.0% sound, from 1 block"
}

test "two spellings of a quarry are merged by renaming one" {
  tab = open_empty_book()
  add_block(tab, "Red Hill")
  add_block(tab, "Red Hil")
  tab.click("Red Hil")
  tab.click("Rename")
  tab.type("Name", " ")
  tab.click("Save name")
  expect tab.is_visible("Enter a name of 1 to 40 characters.")
  tab.type("Name", "red hill")
  tab.click("Merge them")
  expect tab.texts(css("h1")) == ["Red Hill"]
  expect tab.texts(css("tbody td:nth-child(2)")) == ["Red Hill", "Red Hill"]
}

test "the sample's quarries show which way they're going" {
  tab = open_tab("/")
  expect tab.texts(css(".quality .badge")).map(badge => badge.first_bytes(2))
    == ["St", "Up", "St", "Do"]
  tab.visit("/quarry?name=Nowhere")
  expect tab.is_visible("No block is from this quarry")
}

test "a big piece is slabs in every price, and a piece everywhere else" {
  tab = open_empty_book()
  add_block(tab, "Red Hill")

  // With its cut, each takes as much stone as a standard slab's 37 mm.
  saw(tab, 14, 0, thickness: 27)
  tab.click("Set aside a piece")
  type_size(tab, "200", "100", "37")
  tab.click("Save entry")
  finish(tab)
  expect tab.texts(css(".stats > div"))[3] == "Cost of a standard slab ₹477 88.8% sound stone"
  expect tab.texts(css(".stock li span:first-child")) == ["14 slabs", "A piece"]

  // The 1,036 litres that were sawn are 301.39 sq ft, and with the piece's 740 they're 516.67.
  tab.click("Red Hill")
  expect volumes(tab) == "0.840 0.740 0.196 0.224 0.000 0.000 = 2.000"
  expect tab.texts(css(".stats dt + dd")) == ["88.8%", "60.3 sq ft", "₹477", "₹2,500"]
  expect tab.texts(css("tbody td:last-child")) == ["₹477"]
  tab.click("Next load")
  tab.type("Load (t)", "5")
  expect tab.texts(css(".prices dd")) == ["₹6,010", "₹4,460"]
  expect tab.texts(css(".forecast dd"))
    == ["₹38,750", "₹0", "-₹12,500", "-₹2,500", "-₹6,200", "₹17,550"]

  // No slab this wide fits it.
  tab.click("Settings")
  tab.type("Slab width (cm)", "101")
  tab.click("Save terms")
  tab.click("Quarries")
  expect tab.texts(css(".ceiling strong")) == ["Pay at most ₹2,837 a tonne"]
}
