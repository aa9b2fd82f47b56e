import test_tabs { css, open_tab }
import time { Date }
import ./rules/block { Block, Purchase, replay }
import ./rules/entry { Sawing }
import ./rules/fixtures { Extreme, block_after, broke, cut_down, five_tonnes, giants, sawn, speck }
import ./rules/measures { Cuboid, Cut, Price, Weight }
import ./rules/terms { Terms }
import ./sample
import ./steps {
  add_block, cards, finish, press, restore_book, saw_thirties, store_block, visit_every_screen,
  volumes,
}

with test_tabs

// README.md's example, which is kept in step with this.
test "two blocks show that the cheaper tonne is the dearer slab" {
  set_time_limit(120s)
  tab = open_tab("/")
  add_block(tab, "Red Hill")
  saw_thirties(tab, 22, 2)
  finish(tab)
  expect tab.texts(css(".stats .waste > dt + dd")) == ["₹5,100"]
  add_block(tab, "Bargain", price: "1800")
  saw_thirties(tab, 14, 10)
  finish(tab)

  tab.click("Quarries")
  expect tab.texts(css(".lead h1, .lead h1 + p")) == [
    "Red Hill is really cheapest, at ₹520 a usable slab",
    "Bargain looks cheaper, at ₹1,800 a tonne. After freight and waste, its slabs cost ₹683 each.",
  ]
  expect cards(tab, parts: [:title, :ceiling])
    == "Red Hill, Pay at most ₹3,943 a tonne, Bargain, Pay at most ₹1,876 a tonne"
  expect cards(tab, parts: [:waste])
    == "Waste costs ₹1,020 a tonne, Waste costs ₹1,334 a tonne Most wasteful"

  tab.click("Next load")
  tab.type("Quarry", "Bargain")
  tab.type("Asking price (₹/t)", "2000")
  expect tab.texts(css(".advice .alert"))
    == ["At ₹2,000, this load covers its costs, but misses your 20% margin."]
  expect tab.texts(css(".prices > div:first-child")) == ["To just break even ₹2,780"]
}

test "an unknown address leads back to the book" {
  tab = open_tab("/nowhere")
  expect tab.is_visible("Go to the first page")
}

test "every screen fits a phone, even with the longest name" {
  set_time_limit(120s)
  tab = open_tab("/")
  name = "W".repeat(40)

  // It's stored as in an older book, since the form would clear the sample's quarries.
  bought = Purchase { ..five_tonnes(), quarry: name, price: 100 }
  store_block(tab, block_after([sawn(19, 0), :finished(:shape)], purchase: bought))
  tab.resize(360, 740)
  for address in [
    "/blocks/B-1",
    "/blocks/sample-34",
    "/",
    "/quarry?name={name}",
    "/blocks",
    "/stock",
    "/next-load?from=Bansi+Pink",
    "/settings",
  ] {
    tab.visit(address)
    expect tab.count(css("h1")) == 1
    expect (address, tab.overflows_horizontally(css("html"))) == (address, false)
  }
}

test "clicking and typing at random breaks nothing" {
  set_time_limit(180s)
  for address in ["/", "/blocks/sample-34", "/next-load"] { open_tab(address).run_random_steps(50) }
}

test "every screen works on the most extreme blocks and terms that the forms take" {
  set_time_limit(180s)
  (weight, price) = each((Weight(0.01), Price(0)), (Weight(200), Price(1_000_000)))
  standard = Cut { ..speck, length: 1000, width: 1000 }
  yard_terms = each(
    Terms { standard, selling_rate: 0, sawing_rate: 10_000, piece_rate: 0 },
    Terms { standard, selling_rate: 10_000, sawing_rate: 0, piece_rate: 1_000_000 },
  )
  blocks = Extreme.all.flat_map(gives => giants(gives, 6, weight, price))
  tab = open_tab("/settings")
  restore_book(tab, blocks, yard_terms: yard_terms)
  visit_every_screen(tab, Extreme.all.map(gives => gives.name))
}

test "even an absurd cost fits a phone" {
  set_time_limit(120s)
  tab = open_tab("/settings")
  yard_terms = Terms { standard: Cut { ..speck, length: 1000, width: 1000 }, sawing_rate: 10_000 }
  restore_book(
    tab,
    Extreme.all.flat_map(gives => giants(gives, 6, 0.01, 0)),
    yard_terms: yard_terms,
  )
  tab.resize(360, 740)
  for address in ["/", "/quarry?name=cracked", "/next-load?from=sound", "/blocks/cracked-0"] {
    tab.visit(address)
    expect tab.count(css("h1")) == 1
    expect (address, tab.overflows_horizontally(css("html"))) == (address, false)
  }
}

test "every screen works on the first and last days of the calendar" {
  set_time_limit(120s)
  blocks = ["0000-01-01", "9999-12-31"].map(day => block_after([sawn(20, 0)], purchase: Purchase {
    ..five_tonnes(),
    mark: day,
    bought_on: Date.parse(day) else panic("that's a date"),
  }))

  tab = open_tab("/settings")
  restore_book(tab, blocks)
  visit_every_screen(tab, ["Red Hill"])
}

test "every screen works on the most slabs that one block can be cut down to" {
  set_time_limit(180s)
  size = Cuboid { length: 1000, width: 1000, height: 1000 }
  cut = Cut { ..speck, length: 1000, width: 1000 }
  block = block_after(
    [
      :sawn(Sawing { cut, good: 0, cracked: 1818 }),
      :finished(:shape),
      cut_down(1, 1818, :rejects, (1, 1), per_slab: 1_000_000),
      broke(3, 818_000_000, :handling),
    ],
    purchase: Purchase { ..five_tonnes(), size },
  )
  tab = open_tab("/settings")
  restore_book(tab, [block])
  tab.click("Stock")
  press(tab, "Sell")
  tab.type("Rate (₹/sq ft)", "10000")
  tab.click("Save entry")
  tab.visit("/blocks/B-1")
  expect volumes(tab) == "500.000 0.000 90.900 0.100 0.000 409.000 0.000 = 1000.000"
  expect tab.has_text(css(".stats"), "₹10,76,39,10,417")
  visit_every_screen(tab, ["Red Hill"])
}

// The sample yard thirty times over, which is years of work for a busy one.
fn large_book() -> List<Block> {
  year = sample.blocks(Date.of(2024, 6, 1) else panic("that's a date"))
  var many = List<Block>()
  for round in 0..30 {
    for one in year {
      mark = "{round}-{one.purchase.mark}"
      many.push(replay(mark, Purchase { ..one.purchase, mark }, one.entries))
    }
  }

  many
}

test "a book of a thousand blocks opens, and takes a new entry" {
  set_time_limit(180s)
  tab = open_tab("/settings")
  restore_book(tab, large_book())
  tab.visit("/blocks")
  expect tab.is_visible("1–25 of 1,080")

  tab.visit("/blocks/7-S-36")
  tab.click("Finish the block")
  tab.click("Save entry")
  expect tab.texts(css("h1")) == ["Block 7-S-36 Finished"]
  tab.click("Quarries")
  expect tab.count(css(".cards article")) == 4
}
