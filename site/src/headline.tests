import messages
import ./rules/measures { Rupees }

with Intl = messages.English {}

// It's 10.76 square feet.
const square_metre = Cut { length: 100, width: 100, thickness: 30, kerf: 7 }

fn offer(name: Str, price: Rupees, cost: Rupees) -> Offer {
  Offer { name, price, cost: cost.units }
}

fn said(offers: [Offer]) -> Text {
  line = write(offers, square_metre)
  "{line.title}. {line.detail}"
}

test "one quarry has nothing to be compared with" {
  expect said([]).starts_with("No quarry can be priced yet.")
  expect said([offer("A", 3000, 50)])
    == "A costs ₹538 a usable slab. Finish a block from another quarry to compare the two."
}

test "a low price is only called misleading if it is" {
  expect said([offer("A", 3000, 50), offer("B", 3000, 60)])
    == "A is really cheapest, at ₹538 a usable slab. Of the quarries that can be priced, none charges less for a tonne, either."
  expect said([offer("A", 3000, 50), offer("B", 2900, 55), offer("C", 2000, 60)]).ends_with(
    "C looks cheaper, at ₹2,000 a tonne. After freight and waste, its slabs cost ₹646 each."
  )
}

test "quarries that show the same cost tie" {
  expect said([offer("A", 3000, 50), offer("B", 3100, 50.01)]).starts_with("A and B tie, at ₹538")
}
