import test_tabs { BrowserTab, css, open_tab }
import time { Date }
import ../rules/block { Block, Purchase, replay }
import ../rules/entry { Count, PieceSale, Sawing, Work }
import ../rules/fixtures {
  big_piece, block_after, block_from, block_of_24, five_tonnes, march, thirties,
}
import ../rules/measures { Cuboid, Cut }
import ../rules/terms { Terms }
import ../steps {
  CardPart, add_block, add_finished_block, cards, delete_open_block, finish, open_empty_book,
  restore_book, saw, saw_thirties, store_block,
}

with test_tabs

test "the same stone gets the same card, however thin it was sawn" {
  tab = open_empty_book()
  add_finished_block(tab, "Thick", 16, 2)
  add_block(tab, "Thin")
  saw(tab, 32, 4, thickness: 15)
  finish(tab)
  tab.click("Quarries")
  cards = tab.texts(css(".cards article"))
  expect cards[1] == cards[0].replace("Thick", "Thin")
  expect tab.texts(css("h1")) == ["Thick and Thin tie, at ₹532 a usable slab"]
}

// Makes this the book's only block, with the rest of it lost to shape.
fn store_finished(tab: BrowserTab, works: [Work]) {
  store_block(tab, block_from("Q", works + [:finished(:shape)]))
}

test "a quarry's card is the same whether a big piece is sawn, kept or sold" {
  tab = open_empty_book()
  card = "₹477, 88.8% sound, Pay at most ₹4,460 a tonne"
  store_finished(tab, [thirties(24, 0)])
  expect cards(tab) == card
  store_finished(tab, [thirties(14, 0), big_piece])
  expect cards(tab) == card
  expect tab.texts(css(".fates dd"))[..2] == ["42.0%", "37.0%"]

  sale = Work.piece_sold(PieceSale { piece: 2, amount: 2000 })
  store_finished(tab, [thirties(14, 0), big_piece, sale])
  expect cards(tab) == card
  cut = Cut { length: 200, width: 100, thickness: 30, kerf: 7 }
  sawing = Work.sawn(Sawing { cut, good: 10, cracked: 0, piece: 2 })
  store_finished(tab, [thirties(14, 0), big_piece, sawing])
  expect cards(tab) == card
}

test "a piece keeps its own rate if no standard slab fits it, or if nothing was sawn" {
  tab = open_empty_book()
  stubby = Work.set_aside(Cuboid { length: 100, width: 100, height: 74 })
  store_finished(tab, [thirties(14, 0), stubby])
  expect cards(tab) == "₹632, 88.8% sound, Pay at most ₹2,837 a tonne"
  store_finished(tab, [:set_aside(Cuboid { length: 200, width: 100, height: 90 })])
  expect cards(tab) == "No slabs, 90.0% sound, Pay at most ₹580 a tonne"
}

test "a very high rate for pieces gives a cost below nothing, which comes first" {
  tab = open_tab("/")
  stubby = Work.set_aside(Cuboid { length: 100, width: 100, height: 74 })
  blocks = [block_of_24("Q", 24), block_from("P", [thirties(14, 0), stubby, :finished(:shape)])]
  restore_book(tab, blocks, yard_terms: Terms { piece_rate: 30_000 })
  tab.click("Quarries")
  expect cards(tab, parts: [:title, :cost, :ceiling])
    == "P, -₹138, Pay at most ₹6,833 a tonne, Q, ₹477, Pay at most ₹4,460 a tonne"
  expect tab.texts(css(".cost"))[0] == "-₹138 a slab · -₹11.89 a sq ft"
}

test "a big piece cracks on paper as the sawn stone did, but not in the tally" {
  tab = open_empty_book()
  logs: List<List<Work>> = [[thirties(12, 12)], [thirties(7, 7), big_piece]]
  for works in logs {
    store_finished(tab, works)
    expect cards(tab, parts: [:cost, :ceiling]) == "₹954, Pay at most ₹1,360 a tonne"
  }

  expect tab.texts(css(".fates dd")) == ["21.0%", "37.0%", "9.8%", "11.2%", "21.0%"]
}

test "only stone that gave good slabs or pieces is called sound" {
  tab = open_empty_book()
  store_finished(tab, [thirties(0, 27)])
  expect cards(tab).contains(", 0.0% sound")
  expect tab.texts(css(".fates dd")) == ["0.0%", "0.0%", "18.9%", "0.1%", "81.0%"]
  store_finished(tab, [thirties(10, 10)])
  expect cards(tab).contains(", 37.0% sound")
  store_finished(tab, [thirties(11, 0)])
  expect cards(tab).contains(", 40.7% sound")
  store_finished(tab, [thirties(7, 7), big_piece])
  expect cards(tab).contains(", 62.9% sound")
}

test "the one card with the highest figure is marked, and the cards keep their order" {
  set_time_limit(180s)
  tab = open_empty_book()
  for (name, price, good) in [("A", "2500", 24), ("B", "2500", 12), ("C", "800", 12)] {
    add_block(tab, name, price: price)
    saw_thirties(tab, good, 24 - good)
    finish(tab)
  }

  // This tab only watches, and has to follow the other at once.
  watcher = open_tab("/")
  shown = [CardPart.title, :waste]
  expect cards(watcher, parts: shown)
    == "A, Waste costs ₹840 a tonne, C, Waste costs ₹832 a tonne, B, Waste costs ₹1,920 a tonne Most wasteful"

  tab.click("Blocks")
  tab.click("B-2")
  delete_open_block(tab)
  expect cards(watcher, parts: shown)
    == "A, Waste costs ₹840 a tonne Most wasteful, C, Waste costs ₹832 a tonne"

  tab.click("B-3")
  tab.click("Change")
  tab.click("Correct the details")
  tab.type("Price (₹/t)", "812.50")
  tab.click("Save block")
  expect cards(watcher, parts: shown) == "A, Waste costs ₹840 a tonne, C, Waste costs ₹840 a tonne"
}

const good_slabs: List<Count> = [8, 8, 8, 8, 24, 24, 24, 24, 22, 20, 18, 16]

fn bought_in(month: Int, good: Count) -> Block {
  block_of_24("Q", good, day: Date.of(2026, month, 1) else panic("that's a month"))
}

fn monthly_blocks() -> List<Block> { List.filled_by(12, i => bought_in(i + 1, good_slabs[i])) }

// Restores the blocks, and opens their quarry's card, which has to have the same trend as its page.
fn show_trend(tab: BrowserTab, blocks: List<Block>, yard_terms: Terms = Terms {}) {
  restore_book(tab, blocks, yard_terms: yard_terms)
  tab.visit("/quarry?name=Q")
  trend = tab.texts(css("h1 .badge"))
  tab.click("Quarries")
  expect tab.texts(css(".quality .badge")) == trend
}

test "a quarry that's getting worse is down, however bad its first blocks were" {
  set_time_limit(120s)
  (tab, year) = (open_tab("/"), monthly_blocks())
  card = "₹603, 70.3% sound Down 18.5 points, Pay at most ₹3,168 a tonne"
  show_trend(tab, year)
  expect cards(tab) == card
  show_trend(tab, year[4..])
  expect cards(tab) == card
  show_trend(tab, year, yard_terms: Terms { recent_blocks: 2 })
  expect cards(tab).contains("Down 14.8 points")
  expect tab.has_text(css(".trend-note"), "in the 2 finished blocks bought just before them")
}

test "a trend looks back to a whole day's blocks, or to as many as there are" {
  set_time_limit(120s)
  tab = open_tab("/")
  var year = monthly_blocks()
  show_trend(tab, year[..6])
  expect cards(tab).contains("sound Up 29.6 points,")
  show_trend(tab, year[..4])
  expect cards(tab).contains("29.6% sound,")

  late = bought_in(5, good_slabs[3])
  year[3] = replay("late", late.purchase, late.entries)
  show_trend(tab, year)
  expect cards(tab).contains("Down 6.7 points")
}

test "three points is the least change that's a trend, up or down" {
  set_time_limit(120s)
  (height, piece_day, trend) =
    each((30, 2, "Up 3.0 points"), (30, 1, "Down 3.0 points"), (29, 2, "Steady"), (29, 1, "Steady"))
  piece = Work.set_aside(Cuboid { length: 100, width: 20, height })
  logs: List<(Int, List<Work>)> = [(piece_day, [piece]), (3 - piece_day, [])]
  blocks = logs.map(
    ((day, more)) => block_after(
      [thirties(20, 0)] + more + [:finished(:shape)],
      purchase: Purchase { ..five_tonnes(), mark: "B-{day}", quarry: "Q", bought_on: march(day) },
    )
  )
  tab = open_tab("/")
  show_trend(tab, blocks, yard_terms: Terms { recent_blocks: 1 })
  expect tab.texts(css(".quality .badge")) == [trend]
}
