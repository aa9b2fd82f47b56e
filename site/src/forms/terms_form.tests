import test_tabs { css }
import ../steps { add_finished_block, open_empty_book, set_aside }

with test_tabs

test "new terms price every quarry again, and are kept" {
  tab = open_empty_book()
  add_finished_block(tab, "Red Hill", 10, 0)
  add_finished_block(tab, "Red Hill", 16, 2, day: "2024-03-02")
  tab.click("Settings")
  for (field, text) in [
    ("Slab length (cm)", "200"),
    ("Slab width (cm)", "100"),
    ("Thickness (mm)", "40"),
    ("Blade cut (mm)", "10"),
    ("Slabs sell at (₹/sq ft)", "100"),
    ("Sawing costs (₹/sq ft)", "0"),
    ("Margin on slab sales (%)", "50"),
  ] {
    tab.type(field, text)
  }

  tab.type(css("form > div:last-of-type input"), "1")
  tab.click("Save terms")
  tab.reload()
  tab.click("Quarries")

  // Only the later block counts. Its 16 slabs cost 15,000 rupees, and sell for 34,444.51.
  expect tab.texts(css("h1")) == ["Red Hill costs ₹938 a usable slab"]
  expect tab.texts(css(".ceiling strong")) == ["Pay at most ₹2,944 a tonne"]
  expect tab.texts(css(".quality")) == ["80.0% sound Up 30.0 points"]
}

test "terms that make no sense aren't saved" {
  tab = open_empty_book()
  tab.click("Settings")
  tab.type("Margin on slab sales (%)", "100")
  tab.type("Thickness (mm)", "0")
  tab.type("Slabs sell at (₹/sq ft)", "1000000")
  tab.click("Save terms")
  expect tab.texts(css(".field-error")) == [
    "Enter a thickness from 5 to 500 mm.",
    "Enter from 0 to 10,000 rupees.",
    "Enter a whole percentage from 0 to 90.",
  ]
  tab.reload()
  expect tab.value("Margin on slab sales (%)") == "20"
}
