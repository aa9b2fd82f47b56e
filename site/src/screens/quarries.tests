import json
import test_tabs { css }
import ../rules/entry { Work }
import ../rules/fixtures { block_from, block_of_24, sawn }
import ../rules/leaf { Leaf, terms_key }
import ../rules/measures { Price, Rate }
import ../rules/terms { Margin, Terms }
import ../steps { add_block, add_finished_block, open_empty_book, percents, saw, store_block }

with test_tabs

// The standard slab takes 39.96 litres and covers 11.625 sq ft, so 100 litres saw into 29.092 sq
// ft.
test "the dearer tonne turns out to be the cheaper slab" {
  tab = open_empty_book()
  add_finished_block(tab, "Bargain", 8, 7, price: "1500")
  add_finished_block(tab, "Red Hill", 16, 2)
  tab.click("Quarries")
  expect tab.texts(css("h1")) == ["Red Hill is really cheapest, at ₹532 a usable slab"]
  expect tab.texts(css(".by-tonne li")) == ["Bargain ₹1,500", "Red Hill ₹2,500"]
  expect tab.texts(css(".by-slab li")) == ["Red Hill ₹532", "Bargain ₹761"]
  expect tab.attribute(css(".crossover path:first-of-type"), "d") == "M0 1C5 1 5 3 10 3"

  // Red Hill: (15,000 + 523.65 × 12) ÷ 465.47 sq ft, and (465.47 × 60 − 6,283.78) ÷ 5 − 500.
  // Bargain: (10,000 + 436.37 × 12) ÷ 232.73 sq ft, and (232.73 × 60 − 5,236.49) ÷ 5 − 500.
  expect tab.texts(css(".cost")) == ["₹532 a slab · ₹45.73 a sq ft", "₹761 a slab · ₹65.47 a sq ft"]
  expect tab.texts(css(".ceiling")) == [
    "Pay at most ₹3,828 a tonne You've been paying ₹2,500",
    "Pay at most ₹1,245 a tonne You've been paying ₹1,500",
  ]
  expect tab.texts(css(".is-over small")) == ["You've been paying ₹1,500"]
  expect tab.texts(css(".fates")) == [
    "Slabs 64.9% Reusable pieces 0.0% Blade 17.0% Awkward shape 10.0% Flaws 8.1%",
    "Slabs 32.4% Reusable pieces 0.0% Blade 14.2% Awkward shape 25.0% Flaws 28.4%",
  ]
  expect percents(tab, "article:last-child .bar [data-fate=flaws]") == "28"
  expect tab.texts(css(".quality")) == ["80.0% sound", "40.0% sound"]
}

test "a quarry isn't judged on a partly sawn block, and one that gave nothing has no price" {
  tab = open_empty_book()
  add_block(tab, "Aravalli")
  saw(tab, 1, 3)
  add_finished_block(tab, "Rubble", 0, 5)
  tab.click("Quarries")
  expect tab.texts(css("h1")) == ["No quarry can be priced yet"]
  expect tab.is_visible("It has 1 block in the yard, and will be judged once one is finished.")
  expect tab.texts(css(".open")) == ["B-1 · Aravalli 1.600 m³ uncut"]
  expect tab.texts(css(".cost")) == ["No slabs"]
  expect tab.texts(css(".is-over strong")) == ["No price keeps your margin"]
}

test "an empty book offers the sample again" {
  tab = open_empty_book()
  tab.click("Explore a sample yard")
  expect tab.count(css(".cards article")) == 4
}

test "the headline doesn't deny that a quarry with no slabs charged less" {
  set_time_limit(120s)
  tab = open_empty_book()
  add_finished_block(tab, "Rubble", 0, 5, price: "900")
  add_finished_block(tab, "Red Hill", 16, 2)
  add_finished_block(tab, "Bluff", 14, 2, price: "2600")
  tab.click("Quarries")
  expect tab.texts(css(".ceiling small")).has("You've been paying ₹900")
  expect tab.texts(css(".lead h1 + p"))
    == ["Of the quarries that can be priced, none charges less for a tonne, either."]
}

test "whichever quarry is left out of the comparison, the headline is true of the whole book" {
  set_time_limit(120s)
  unpriced: List<List<Work>> = [[], [sawn(5, 0)], [sawn(0, 20)], [:finished(:flaws)]]
  is_best_cheaper = each(true, false)
  tab = open_empty_book()
  store_block(tab, block_from("Out", each(unpriced), price: 900))
  store_block(tab, block_from("Best", [sawn(20, 0)]))
  price: Price = if is_best_cheaper { 2600 } else { 2000 }
  store_block(tab, block_from("Worse", [sawn(10, 10)], price: price))
  expect tab.texts(css(".lead h1 + p"))[0].starts_with(
    if is_best_cheaper {
      "Of the quarries that can be priced, none charges less"
    } else {
      "Worse looks cheaper, at ₹2,000 a tonne."
    }
  )
}

test "whatever the rates are, they're shown exactly, and are guesses just while all three are" {
  set_time_limit(120s)
  tab = open_empty_book()
  store_block(tab, block_of_24("Q", 24))
  for (selling_rate, selling) in [(Rate(75), Text("₹75")), (75.05, "₹75.05"), (10_000, "₹10,000")] {
    for (sawing_rate, sawing) in [(Rate(12), Text("₹12")), (0.50, "₹0.50")] {
      for margin in [Margin(20), 0] {
        // The other settings make no difference.
        yard_terms = Terms { selling_rate, sawing_rate, margin, piece_rate: 1, recent_blocks: 9 }
        tab.store_file("blocks/{terms_key}", json.encode(Leaf.terms(yard_terms)).bytes)
        said = tab.texts(css(".rates")).join("")
        expect said.contains("sell at {selling} a sq ft, sawing costs {sawing} a sq ft")
        expect said.contains("the margin is {margin}%")
        expect said.contains("starting guesses")
          == (selling_rate == 75 and sawing_rate == 12 and margin == 20)
        expect tab.attribute(css(".rates a"), "href") == "/settings"
      }
    }
  }
}
