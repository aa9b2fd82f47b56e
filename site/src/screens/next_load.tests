import test_tabs { BrowserTab, css, open_tab }
import ../rules/block { Purchase }
import ../rules/entry { Sawing, Work }
import ../rules/fixtures { block_after, five_tonnes, speck, thirties }
import ../rules/measures { Cuboid, Cut }
import ../steps {
  add_finished_block, fill_in_block, finish, open_empty_book, open_new_block, open_stored_block,
  percents, restore_book, saw, sell_slabs, set_aside, store_block,
}

with test_tabs

// The two blocks weigh 10 tonnes, and give 872.75 sq ft of good slab from 1,047.30 sawn.
fn open_two_blocks() -> BrowserTab {
  tab = open_empty_book()
  add_finished_block(tab, "Red Hill", 14, 4)
  add_finished_block(tab, "Red Hill", 16, 2, price: "2600", day: "2024-03-02")
  tab
}

test "an asking price is weighed against the quarry's recent stone" {
  tab = open_two_blocks()
  sell_slabs(tab, "Sell 16 slabs, 200 × 100 cm × 40 mm", "1", "99")
  tab.click("Next load")
  expect tab.value("Asking price (₹/t)") == "2600"
  expect not tab.has_text(css("form"), "You last sold")  // That sale wasn't of standard slabs.
  expect tab.texts(css(".advice h2")) == ["Pay at most ₹3,479 a tonne"]
  expect tab.texts(css(".prices dd")) == ["₹4,788", "₹3,130"]
  expect tab.texts(css(".forecast > div")) == [
    "About 188 standard slabs ₹1,63,641",
    "Reusable pieces ₹0",
    "Stone -₹65,000",
    "Freight -₹12,500",
    "Sawing, with the rejects -₹31,419",
    "Profit ₹54,722",
  ]
  expect (percents(tab, ".keeps"), percents(tab, ".thin"), percents(tab, ".gauge b"))
    == ("58", "22", "43")

  for (price, verdict) in [
    ("3479", "worth buying"), ("3480", "misses"), ("4788", "misses"), ("4789", "loses money"),
  ] {
    tab.type("Asking price (₹/t)", price)
    expect tab.has_text(css(".advice .alert"), verdict)
  }
}

test "freight and the selling rate move the ceiling, and a blank figure gives none" {
  tab = open_two_blocks()
  tab.click("Next load")
  tab.type("Freight (₹/t)", "800")
  expect tab.is_visible("Pay at most ₹3,179 a tonne")
  tab.type("Its slabs sell at (₹/sq ft)", "100")
  expect tab.is_visible("Pay at most ₹4,925 a tonne")
  tab.type("Its slabs sell at (₹/sq ft)", "0")
  expect tab.is_visible("No price keeps your margin") and tab.is_visible("Loss")
  for weight in ["", "0", "lots"] {
    tab.type("Load (t)", weight)
    expect not tab.is_visible(css(".advice"))
  }
}

test "each quarry starts from its own figures, and is compared with the best of the others" {
  tab = open_empty_book()
  add_finished_block(tab, "Bargain", 8, 7, price: "1500")
  add_finished_block(tab, "Red Hill", 16, 2)
  tab.click("Quarries")
  tab.click(css(".is-over"))
  expect (tab.value("Quarry"), tab.value("Asking price (₹/t)")) == ("Bargain", "1500")

  // (232.73 sq ft × 45.73 − 5,236.49) ÷ 5 − 500
  expect tab.texts(css(".prices > div:last-child"))
    == ["To match the cost of Red Hill's slabs ₹581"]
  tab.type("Quarry", "Red Hill")
  expect tab.value("Asking price (₹/t)") == "2500"
  expect tab.is_visible("Pay at most ₹3,828 a tonne")
}

test "a card's ceiling is the one that its link opens on" {
  set_time_limit(120s)
  tab = open_two_blocks()
  fill_in_block(tab, "Red Hill", day: "2024-03-03")
  tab.type("Freight (₹/t)", "800.50")
  tab.click("Save block")
  tab.click("Settings")
  tab.type("Slabs sell at (₹/sq ft)", "100")
  tab.type("Margin on slab sales (%)", "30")
  tab.type(css("form > div:last-of-type input"), "1")  // The blocks to judge a quarry on.
  tab.click("Save terms")

  // The second block alone, with the third's freight: (465.47 sq ft × 70 − 6,283.78) ÷ 5 − 800.50.
  ceiling = "Pay at most ₹4,459 a tonne"
  tab.click("Quarries")
  expect tab.texts(css(".ceiling strong")) == [ceiling]
  tab.click(css(".ceiling"))
  expect tab.texts(css(".advice h2")) == [ceiling]
  tab.reload()
  expect tab.texts(css(".advice h2")) == [ceiling]
  tab.visit("/quarry?name=Red+Hill")
  expect tab.is_visible(ceiling)
}

test "no load is priced before a block is finished" {
  tab = open_new_block()
  tab.click("Next load")
  expect tab.is_visible(
    "A load is priced from the quarry's finished blocks, and there are none yet."
  )
}

test "pieces add to a load's worth, and the last sale of standard slabs is recalled" {
  tab = open_new_block()
  saw(tab, 20, 0, thickness: 30)
  set_aside(tab)
  finish(tab)
  sell_slabs(tab, "Sell 20 slabs, 200 × 100 cm × 30 mm", "5", "81.5")
  tab.click("Next load")
  tab.type("Load (t)", "5")
  expect tab.is_visible("You last sold its 30 mm slabs at ₹81.50 a sq ft.")

  // The 1,600 sound litres give 465.47 sq ft, and the piece is a tenth of a cubic metre.
  expect tab.texts(css(".forecast dd"))
    == ["₹34,910", "₹300", "-₹12,500", "-₹2,500", "-₹5,586", "₹14,624"]
}

test "an open calculator follows a selling rate that another tab saves" {
  tab = open_two_blocks()
  tab.click("Next load")
  other = open_tab("/settings")
  other.type("Slabs sell at (₹/sq ft)", "50")
  other.click("Save terms")

  // (872.75 sq ft × 40 − 12,567.57) ÷ 10 − 500
  expect tab.texts(css(".advice h2")) == ["Pay at most ₹1,734 a tonne"]
}

test "an open calculator keeps to the card's price, and keeps what's typed, whatever another tab does" {
  set_time_limit(180s)
  tab = open_two_blocks()
  tab.click("Next load")
  tab.type("Asking price (₹/t)", "3000")
  other = open_tab("/")
  for (field, text) in [
    ("Freight (₹/t)", "800"),
    ("Slabs sell at (₹/sq ft)", "90"),
    ("Sawing costs (₹/sq ft)", "20"),
    ("Margin on slab sales (%)", "5"),
    ("Thickness (mm)", "25"),
  ] {
    before = tab.texts(css(".advice h2"))
    is_new_block = field == "Freight (₹/t)"
    if is_new_block {
      fill_in_block(other, "Red Hill", price: "2700", day: "2024-03-03")
    } else {
      other.click("Settings")
    }

    other.type(field, text)
    other.click(if is_new_block { "Save block" } else { "Save terms" })
    other.click("Quarries")
    expect (field, tab.texts(css(".advice h2"))) == (field, other.texts(css(".ceiling strong")))
    expect tab.texts(css(".advice h2")) != before and tab.value("Asking price (₹/t)") == "3000"
  }
}

test "the arrow keys go through the quarries, and each starts from its own figures" {
  tab = open_tab("/next-load")
  tab.type("Asking price (₹/t)", "1")
  tab.focus("Quarry")
  for (name, price) in [("Bijolia Grey", "2850"), ("Bansi Pink", "3600"), ("Karauli Red", "2400")] {
    tab.press("down")
    expect tab.is_focused("Quarry")
    expect (tab.value("Quarry"), tab.value("Asking price (₹/t)")) == (name, price)
  }
}

test "a load that loses money isn't summed up as a profit" {
  set_time_limit(120s)
  tab = open_empty_book()
  add_finished_block(tab, "Red Hill", 15, 0)
  tab.click("Next load")

  // 6,545.6 − 1,047.3 − 4,998 − 500.49 is a loss, but the rounded lines come to a rupee.
  tab.type("Load (t)", "1")
  tab.type("Freight (₹/t)", "500.49")
  tab.type("Asking price (₹/t)", "4998")
  expect tab.has_text(css(".advice .alert"), "loses money")
  expect tab.texts(css(".forecast .total")) == ["About even ₹1"]
}

test "a big piece can put the worst block's price above its quarry's own" {
  tab = open_stored_block([
    thirties(2, 0),
    :set_aside(Cuboid { length: 200, width: 100, height: 60 }),
    :finished(:shape),
  ])
  second = Purchase { ..five_tonnes(), mark: "B-2" }
  store_block(tab, block_after([thirties(18, 9), :finished(:shape)], purchase: second))
  tab.click("Next load")
  expect tab.texts(css(".advice h2, .prices dd"))
    == ["Pay at most ₹2,359 a tonne", "₹3,366", "₹2,755"]
}

test "a rival whose one slab cost a fortune can still be matched" {
  face = Cut { length: 400, width: 400, thickness: 30, kerf: 7 }
  size = Cuboid { length: 400, width: 400, height: 400 }
  logs: List<(Text, List<Work>)> = [
    ("Big", [:sawn(Sawing { cut: face, good: 100, cracked: 0 })]),
    (
      "Tile",
      [
        :sawn(Sawing { cut: face, good: 0, cracked: 100 }),
        :sawn(Sawing { cut: speck, good: 1, cracked: 0 }),
      ],
    ),
  ]
  cubes = logs.map(((name, works)) => block_after(works + [:finished(:shape)], purchase: Purchase {
    ..five_tonnes(),
    mark: name,
    quarry: name,
    weight: 150,
    size,
  }))

  tab = open_tab("/settings")
  standard = Cut { length: 180, width: 60, thickness: 5, kerf: 0.5 }
  restore_book(tab, cubes, yard_terms: Terms { standard, sawing_rate: 10_000 })
  tab.visit("/next-load?from=Big")
  expect tab.texts(css(".prices dt")).last() == "To match the cost of Tile's slabs"
  expect tab.texts(css(".prices dd")).last() == "₹83,16,97,70,26,49,587"
}
