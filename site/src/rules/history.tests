fn delivery(day: Str, quality: Percent) -> Delivery {
  Delivery { day: Date.parse(day) else panic("that's a date"), count: 1, quality }
}

test "the scales hold every delivery, with marks at round values" {
  last = delivery("2025-05-02", 39.9)
  scales = Scales.around([last, delivery("2024-11-30", 90)]) else panic("there are deliveries")
  expect scales.quality_marks() == [100, 80, 60, 40, 20]
  expect scales.month_marks().map(day => "{day}")
    == ["2024-11-01", "2025-01-01", "2025-03-01", "2025-05-01"]

  // It's day 182 of 212.
  expect (scales.across(last.day).to_fixed(1), scales.down(40)) == ("85.8", 75.0)
  expect Scales.around([]) is none
}
