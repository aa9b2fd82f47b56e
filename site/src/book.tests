import json
import test_tabs { css, open_tab }
import ./rules/block { replay }
import ./rules/entry { Sawing, Work }
import ./rules/fixtures { block_after, five_tonnes, sawn, speck }
import ./rules/measures { Cuboid, Cut }
import ./steps { choose_backup, restore_book, saw, volumes }

with test_tabs

// The sample yard thirty times over, which is years of work for a busy one.
fn large_backup() -> Text {
  year = sample.blocks(Date.of(2024, 6, 1) else panic("that's a date"))
  var many = List<Block>()
  for round in 0..30 {
    for one in year {
      mark = "{round}-{one.purchase.mark}"
      many.push(replay(mark, Purchase { ..one.purchase, mark }, one.entries))
    }
  }

  json.encode(Backup { yard_terms: Terms {}, blocks: many })
}

test "a book of a thousand blocks opens, and takes a new entry" {
  set_time_limit(180s)
  tab = open_tab("/settings")
  tab.add_file("large.json", "application/json", large_backup().bytes)
  tab.type(css("input[type=file]"), "large.json")
  tab.click("Replace my book")
  tab.visit("/blocks")
  expect tab.is_visible("1–25 of 1,080")

  tab.visit("/blocks/7-S-36")
  tab.click("Finish the block")
  tab.click("Save entry")
  expect tab.texts(css("h1")) == ["Block 7-S-36 Finished"]
  tab.click("Quarries")
  expect tab.count(css(".cards article")) == 4
}

test "a rival whose one slab cost a fortune can still be matched" {
  face = Cut { length: 400, width: 400, thickness: 30, kerf: 7 }
  size = Cuboid { length: 400, width: 400, height: 400 }
  logs: List<(Text, List<Work>)> = [
    ("Big", [:sawn(Sawing { cut: face, good: 100, cracked: 0 })]),
    (
      "Tile",
      [
        :sawn(Sawing { cut: face, good: 0, cracked: 100 }),
        :sawn(Sawing { cut: speck, good: 1, cracked: 0 }),
      ],
    ),
  ]
  cubes = logs.map(((name, works)) => block_after(works + [:finished(:shape)], purchase: Purchase {
    ..five_tonnes(),
    mark: name,
    quarry: name,
    weight: 150,
    size,
  }))

  tab = open_tab("/settings")
  standard = Cut { length: 180, width: 60, thickness: 5, kerf: 0.5 }
  restore_book(tab, cubes, yard_terms: Terms { standard, sawing_rate: 10_000 })
  tab.visit("/next-load?from=Big")
  expect tab.texts(css(".prices dt")).last() == "To match the cost of Tile's slabs"
  expect tab.texts(css(".prices dd")).last() == "₹83,16,97,70,26,49,587"
}

test "a restored block whose entry has the largest id takes another" {
  (block, largest) = (block_after([sawn(1, 0)]), `"id":9223372036854775807,`)
  text = json.encode(Backup { yard_terms: Terms {}, blocks: [block] })
  tab = open_tab("/settings")
  if each(true, false) {
    choose_backup(tab, text.replace(`"id":1,`, largest))
    tab.click("Replace my book")
  } else {
    // An earlier version of the page restored it.
    tab.store_file("blocks/B-1", json.encode(block).replace(`"id":1,`, largest).bytes)
  }

  tab.visit("/blocks/B-1")
  saw(tab, 2, 0)
  tab.reload()
  expect volumes(tab) == "0.240 0.000 0.060 0.000 0.000 0.000 1.700 = 2.000"
}
