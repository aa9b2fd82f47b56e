import test_tabs { BrowserTab, css, open_tab, wait }
import ../rules/block { Purchase }
import ../rules/entry { Count }
import ../rules/fixtures { block_after, block_of_24, five_tonnes, march, offcut, sawn, speck }
import ../rules/lot { Lot }
import ../rules/measures { Cuboid, Cut }
import ../steps { restore_book }

with test_tabs

fn costs(tab: BrowserTab) -> Text {
  tab.texts(css("tbody tr:has(.row-link) td:last-child")).join(" ")
}

fn search(tab: BrowserTab, text: Str) -> Text {
  tab.type(css("input[type=search]"), text)
  wait(1s)
  costs(tab)
}

test "blocks are found and sorted by the cost of a slab that they show" {
  set_time_limit(120s)
  tab = open_tab("/")
  restore_book(
    tab,
    [(Count(12), 1), (6, 2), (24, 3)].map(((good, day)) => block_of_24("Q", good, day: march(day))),
  )
  tab.visit(each("/blocks", "/quarry?name=Q"))
  expect search(tab, "477") == "₹477"
  for text in ["1908", "1,908", "₹1,908"] { expect search(tab, text) == "₹1,908" }
  expect search(tab, "4103") == ""
  expect search(tab, "") == "₹477 ₹1,908 ₹954"
  tab.click(css("th button", showing: "Cost a slab"))
  expect costs(tab) == "₹477 ₹954 ₹1,908"
}

test "whatever a slab costs, its block is found by that figure, and not by a square foot's" {
  set_time_limit(180s)
  yard_terms = each(
    Terms {},
    Terms { standard: Cut { ..speck, length: 1000, width: 1000 }, sawing_rate: 10_000 },
    Terms { piece_rate: 1_000_000 },  // The piece is then worth more than the block cost.
  )
  blocks = [Count(0), 1, 7, 19].map(
    good => block_after(
      [sawn(good, 19 - good), :set_aside(Cuboid { ..offcut, height: 10 }), :finished(:shape)],
      purchase: Purchase { ..five_tonnes(), mark: "B-{good}" },
    )
  )

  tab = open_tab("/settings")
  restore_book(tab, blocks, yard_terms: yard_terms)
  tab.click("Blocks")
  shown = tab.texts(css("tbody td:last-child"))
  expect shown.size == 4
  for cost in shown {
    for typed in [cost, cost.replace(",", "").replace("₹", "")] {
      expect search(tab, typed).contains(cost)
    }
  }

  // A shorter number could be part of a price or a date.
  for block in blocks {
    paise = Lot.of([block], yard_terms.standard).cost_per_square_foot(yard_terms) else continue
    if paise.abs() >= 10_000 { expect search(tab, "{paise.abs()}") == "" }
  }
}
