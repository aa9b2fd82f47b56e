import ./history
import ./load { Load }
import ./ranking { rank }

const two_quarries: [u8] = embed "golden/backup.json"

// Does the sums that the screens do with a restored book.
fn findings(text: Str) -> List<Text>? {
  book = try Backup.read(text)
  _ = spreadsheet(book.blocks)
  rank(book.blocks, book.yard_terms).map(ranked => {
    offer = Load { price: 2000, weight: 25, freight: ranked.freight }
    advice = load.advise(ranked, offer, book.yard_terms)
    quality = history.deliveries(ranked, book.yard_terms.standard).map(one => "{one.quality}%")
    "{ranked.name} {quality.join(" ")} {advice?.ceiling else -1}"
  })
}

test "a backup is read with its terms, and its quarries are priced" {
  // (344.445 sq ft × 75 − 430.556 × 10) ÷ 5 − 400, and (69.965 × 75 − 91.493 × 10 + 200) ÷ 5 − 500.
  expect findings(two_quarries.utf8_lossy()) == ["करौली 80.0% 3905", "Red Hill 21.3% 406"]
}

test "a backup with one id twice is refused, since one block would replace the other" {
  text = two_quarries.utf8_lossy()
  expect findings(text.replace("4a9d4987-eb2e-4a93-85e7-c1d42214a0ee", "B-1")) is none
}
