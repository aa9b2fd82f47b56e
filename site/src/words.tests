import messages

with Intl = messages.English {}

// It's 10.76 square feet.
const square_metre = Cut { length: 100, width: 100, thickness: 30, kerf: 7 }

test "a slab's cost is rounded to a rupee, and a square foot's has its paise" {
  expect (slab_cost(50_05, square_metre), square_foot_cost(50_05)) == ("₹539", "₹50.05")
  expect slab_cost(none, square_metre) == "No slabs"
}

test "a cost that's too large for Rupees is shown in full, without its paise" {
  cost: Paise = 10_000_000_000_000_000_099
  expect square_foot_cost(cost) == "₹100,000,000,000,000,000"
  expect slab_cost(cost, square_metre) == "₹1,076,391,041,670,972,241"
}
