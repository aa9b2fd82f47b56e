import ./block { Purchase }
import ./entry { Count, Work }
import ./fixtures { block_after, broke, cut_down, five_tonnes, giants, march, sawn }
import ./measures { Cuboid, Cut, Price, Weight }
import ./ranking { rank }

pub const yard = Terms {
  standard: Cut { length: 200, width: 100, thickness: 40, kerf: 10 },
  selling_rate: 100,
  sawing_rate: 0,
  recent_blocks: 2,
}

pub fn bought(quarry: Str, day: Int, works: [Work], price: Price = 2500) -> Block {
  block_after(works, purchase: Purchase { ..five_tonnes(), quarry, bought_on: march(day), price })
}

// Each good slab is a twentieth of the block, and the rest is flawed.
pub fn giving(good: Count) -> List<Work> { [sawn(good, 0), :finished(:flaws)] }

fn assessed(blocks: [Block]) -> Assessment {
  rank(blocks, yard)[0].assessment else panic("none is finished")
}

test "a quarry is judged on its latest blocks, in whatever order they were logged" {
  found =
    assessed([bought("Q", 9, giving(10)), bought("Q", 1, giving(18)), bought("Q", 5, giving(12))])
  expect (found.lot.count, found.quality, found.change) == (2, 55, some(-35))
}

test "a load that came on one day isn't split" {
  found =
    assessed([bought("Q", 5, giving(10)), bought("Q", 5, giving(14)), bought("Q", 5, giving(12))])
  expect (found.lot.count, found.quality, found.change) == (3, 60, none)
}

test "the price paid is averaged by weight, and the ceiling allows for the newest freight" {
  heavy = Purchase { ..five_tonnes(), weight: 15, price: 1000, freight: 100, bought_on: march(2) }
  found = assessed([block_after(giving(10), purchase: heavy), block_after(giving(10))])
  expect found.price_paid == 1375
  expect found.ceiling == 1622  // 430.556 sq ft × 80 rupees ÷ 20 tonnes − 100
}

pub table Source | typed: Str  | quarry: Str {
  hill           | "Red Hill"  | "red hill"
  hill_again     | " RED HILL" | "red hill"
  vale           | "Vale"      | "vale"
}

type Day = Int where 1 <= it <= 4
type Slices = Int where 1 <= it <= 19
pub data Bought { source: Source, day: Day, good: Slices, is_finished: Bool }
pub type Book = List<Bought> where it.size <= 10

// Takes whole days, from the latest, until there are enough blocks.
pub fn judged_plainly(own: [Bought]) -> List<Bought> {
  var picked = List<Bought>()
  for day in reverse 1..5 {
    if picked.size < yard.recent_blocks {
      picked += own.filter(one => one.is_finished and one.day == day)
    }
  }

  picked
}

test "the trend compares the latest blocks with those just before, and with no others" (
  book: Book,
) {
  finished = book.map(one => Bought { ..one, is_finished: true })
  judged = judged_plainly(finished)
  previous = judged_plainly(finished.filter(one => not judged.has(one)))
  if judged.is_empty() { return }
  change = assessed(finished.map(one => bought("Q", one.day, giving(one.good)))).change
  expect (change is none) == previous.is_empty()
  points = change else return

  // Each quality is rounded to a tenth of a point.
  slabs = [judged, previous].map(group => F64(group.sum(one => Int(one.good))) / F64(group.size))
  expect (F64(points) - 5.0 * (slabs[0] - slabs[1])).abs() < 0.11
}

type Few = Int where 0 <= it <= 8

test "a partly sawn block changes nothing about its quarry" (good: Few, cracked: Few) {
  finished = bought("Q", 1, giving(15))
  expect assessed([finished, bought("Q", 2, [sawn(good, cracked + 1)])]) == assessed([finished])
}

test "sawing the same stone thinner changes nothing about its quarry" (good: Few, cracked: Few) {
  thick = bought("Q", 1, [sawn(good + 1, cracked), :finished(:shape)])
  thin = bought("Q", 1, [sawn(2 * good + 2, 2 * cracked, thickness: 15), :finished(:shape)])
  expect thin.tally().blade == 2 * thick.tally().blade
  expect assessed([thin]) == assessed([thick])
}

// The piece is big, so it's priced as slabs that crack as the others did.
fn judged_with_a_piece(works: [Work]) -> Assessment {
  rest: List<Work> = [:set_aside(Cuboid { length: 200, width: 100, height: 10 }), :finished(:shape)]
  assessed([bought("Q", 1, giving(9)), bought("Q", 2, giving(7)), bought("Q", 3, works + rest)])
}

test "a quarry is judged as if the saw had shown what was later found or saved" (found: Few) {
  expect judged_with_a_piece([sawn(9, 4), broke(1, found + 1, :hidden_crack)])
    == judged_with_a_piece([sawn(8 - found, 5 + found)])

  // Half of each of four rejects is as much as two whole slabs, or four of half the thickness.
  saved = judged_with_a_piece([sawn(found + 2, 2)])
  expect judged_with_a_piece([sawn(found, 4), cut_down(1, 4, :rejects, (100, 100))]) == saved
  expect judged_with_a_piece([
    sawn(2 * found, 8, thickness: 15),
    cut_down(1, 8, :rejects, (100, 100)),
  ]) == saved
}

type Height = Int where 100 <= it <= 150
type Heavy = Weight where it >= 1
data Varied { height: Height, weight: Heavy, price: Price, freight: Price, good: Slices }
type Delivery = List<Varied> where 1 <= it.size <= 5

test "each block's waste counts at its own size, price and freight" (delivery: Delivery) {
  var blocks = List<Block>(), paid = 0.0, tonnes = 0.0
  for one in delivery {
    Varied { height, weight, price, freight, good } = one
    size = Cuboid { length: 200, width: 100, height }
    purchase = Purchase { ..five_tonnes(), size, weight, price, freight }
    blocks.push(block_after(giving(good), purchase: purchase))
    paid += F64(price + freight) * F64(weight) * F64(height - 4 * good) / F64(height)
    tonnes += F64(weight)
  }

  // A block's stone and its freight are each paid for to the paisa.
  expect (F64(assessed(blocks).waste) - paid / tonnes).abs() <= 0.51
}

test "a quarry's waste is rounded only once, and a half goes up" {
  // It wastes 4.40 rupees, which the block's page shows as 4.
  light = Purchase { ..five_tonnes(), weight: 0.01, price: 1700 }
  expect assessed([block_after([sawn(20, 0)], purchase: light)]).waste == 440

  // Each wastes a third of its cost, and together that's 301.50 rupees for 3 tonnes.
  size = Cuboid { length: 200, width: 100, height: 120 }
  thirds = [Price(301), 301, 302.50].map(
    price => block_after([sawn(20, 0), :finished(:shape)], purchase: Purchase {
      ..five_tonnes(),
      size,
      weight: 1,
      price,
      freight: 0,
    })
  )
  expect assessed(thirds).waste == 101
}

test "waste is priced for thousands of the dearest and largest blocks" {
  set_time_limit(120s)
  expect assessed(giants(:cracked, 6000, 200, 1_000_000)).waste == 2_000_000
}
