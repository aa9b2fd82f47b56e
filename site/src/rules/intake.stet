// Helps with a new block's details.
import ./block { Purchase }

// One more than the highest number that any mark ends in, written the same way.
pub fn next_mark(marks: [Text]) -> Text {
  (prefix, number, digits) =
    marks.filter_map(mark => numbered(mark)).max_by(parts => parts.1) else return "B-1"
  "{prefix}{(number + 1).zero_pad(digits)}"
}

fn numbered(mark: Str) -> (Text, Int, Size)? {
  start = (mark.bytes.find_last_where(byte => not byte.is_digit()) else -1) + 1
  (mark.first_bytes(start), try mark.bytes[start..].parse_digits(10), mark.size - start)
}

// Sandstone weighs about 2.4 tonnes a cubic metre, and a rough block doesn't fill its measurements.
// Anything far from that is probably a slip of the finger.
pub fn has_odd_density(purchase: Purchase) -> Bool { not (1500 <= density(purchase) <= 2900) }

// In kilograms a cubic metre.
pub fn density(purchase: Purchase) -> Int {
  purchase.weight.units * 1_000_000_000 / purchase.size.volume()
}

expect next_mark([]) == "B-1"
expect next_mark(["B-9", "B-10", "Big one"]) == "B-11"
expect next_mark(["K/007"]) == "K/008"
expect next_mark(["खंड 41", "7"]) == "खंड 42"
