import ./block { Purchase }
import ./entry { Count, Work }
import ./fixtures { block_after, broke, cut_down, five_tonnes, giants, march, sawn }
import ./measures { Cuboid, Cut, Kerf, Price, Thickness, Weight }

const yard = Terms {
  standard: Cut { length: 200, width: 100, thickness: 40, kerf: 10 },
  selling_rate: 100,
  sawing_rate: 0,
  recent_blocks: 2,
}

fn bought(quarry: Str, day: Int, works: [Work], price: Price = 2500) -> Block {
  block_after(works, purchase: Purchase { ..five_tonnes(), quarry, bought_on: march(day), price })
}

// Each good slab is a twentieth of the block, and the rest is flawed.
fn giving(good: Count) -> List<Work> { [sawn(good, 0), :finished(:flaws)] }

fn assessed(blocks: [Block]) -> Assessment {
  rank(blocks, yard)[0].assessment else panic("none is finished")
}

test "the cheapest tonne needn't be the cheapest slab" {
  blocks = [bought("Cheap", 1, giving(8), price: 1500), bought("Dear", 1, giving(16))]

  // 10,000 rupees for 172.2 sq ft, and 15,000 for 344.4.
  expect rank(blocks, yard).map(quarry => "{quarry.name} {quarry.cost() else 0}")
    == ["Dear 4355", "Cheap 5806"]
}

test "a quarry's name is the same in any case, and those with no cost come last" {
  blocks = [
    bought("Aravalli", 1, [sawn(5, 0)]),
    bought("Broken", 1, [:finished(:flaws)]),
    bought("red hill ", 2, giving(10)),
    bought("Red Hill", 1, giving(10)),
  ]
  expect rank(blocks, yard).map(quarry => "{quarry.name} {quarry.blocks.size}")
    == ["Red Hill 2", "Aravalli 1", "Broken 1"]
  expect rank([], yard).is_empty()
}

test "a quarry is judged on its latest blocks, in whatever order they were logged" {
  found =
    assessed([bought("Q", 9, giving(10)), bought("Q", 1, giving(18)), bought("Q", 5, giving(12))])
  expect (found.lot.count, found.quality, found.change) == (2, 55, some(-35))
}

test "a load that came on one day isn't split" {
  found =
    assessed([bought("Q", 5, giving(10)), bought("Q", 5, giving(14)), bought("Q", 5, giving(12))])
  expect (found.lot.count, found.quality, found.change) == (3, 60, none)
}

test "the price paid is averaged by weight, and the ceiling allows for the newest freight" {
  heavy = Purchase { ..five_tonnes(), weight: 15, price: 1000, freight: 100, bought_on: march(2) }
  found = assessed([block_after(giving(10), purchase: heavy), block_after(giving(10))])
  expect found.price_paid == 1375
  expect found.ceiling == 1622  // 430.556 sq ft × 80 rupees ÷ 20 tonnes − 100
}

test "of one day's blocks, the highest mark gives the freight, in whatever order they come" {
  blocks = [("B-9", Price(900)), ("B-10", 300), ("B-10", 400), ("B-8", 800)].map(
    ((mark, freight)) => block_after(giving(10), purchase: Purchase {
      ..five_tonnes(),
      mark,
      freight,
    })
  )
  expect rank(blocks, yard)[0].freight == 400
  expect rank(blocks.reversed(), yard)[0].freight == 400
}

table Source | typed: Str  | quarry: Str {
  hill       | "Red Hill"  | "red hill"
  hill_again | " RED HILL" | "red hill"
  vale       | "Vale"      | "vale"
}

type Day = Int where 1 <= it <= 4
type Slices = Int where 1 <= it <= 19
data Bought { source: Source, day: Day, good: Slices, is_finished: Bool }
type Book = List<Bought> where it.size <= 10

// Takes whole days, from the latest, until there are enough blocks.
fn judged_plainly(own: [Bought]) -> List<Bought> {
  var picked = List<Bought>()
  for day in reverse 1..5 {
    if picked.size < yard.recent_blocks {
      picked += own.filter(one => one.is_finished and one.day == day)
    }
  }

  picked
}

test "the ranking agrees with a plain model" (book: Book) {
  blocks = book.map(
    one => bought(
      one.source.typed,
      one.day,
      if one.is_finished { giving(one.good) } else { [sawn(one.good, 0)] },
    )
  )
  ranked = rank(blocks, yard)
  expect ranked.size == Set.of(book.map(one => Text(one.source.quarry))).size
  for quarry in ranked {
    own = book.filter(one => one.source.quarry == quarry.name.trim().lower_ascii())
    judged = judged_plainly(own)
    expect quarry.blocks.size == own.size
    expect (quarry.assessment?.lot.count else 0) == judged.size
    found = quarry.assessment else continue

    // A slab is 5% of a block and 21.5278 sq ft, which earns 80 rupees a sq ft after the margin.
    slabs = F64(judged.sum(one => Int(one.good))) / F64(judged.size)
    expect (F64(found.quality) - 5.0 * slabs).abs() < 0.1
    expect (F64(found.cost else 0) / 100.0 - 15_000.0 / (21.5278 * slabs)).abs() < 0.01
    ceiling = (21.527821 * slabs * 80.0 / 5.0 - 500.0).floor()
    expect F64(found.ceiling else -1) == max(ceiling, -1.0)

    // Without its cut, a slab is 4% of a block, and all the rest is waste at 3,000 a tonne.
    expect F64(found.waste) == (3000.0 - 120.0 * slabs).round()
  }
}

test "the trend compares the latest blocks with those just before, and with no others" (
  book: Book,
) {
  finished = book.map(one => Bought { ..one, is_finished: true })
  judged = judged_plainly(finished)
  previous = judged_plainly(finished.filter(one => not judged.has(one)))
  if judged.is_empty() { return }
  change = assessed(finished.map(one => bought("Q", one.day, giving(one.good)))).change
  expect (change is none) == previous.is_empty()
  points = change else return

  // Each quality is rounded to a tenth of a point.
  slabs = [judged, previous].map(group => F64(group.sum(one => Int(one.good))) / F64(group.size))
  expect (F64(points) - 5.0 * (slabs[0] - slabs[1])).abs() < 0.11
}

type Few = Int where 0 <= it <= 8

test "a partly sawn block changes nothing about its quarry" (good: Few, cracked: Few) {
  finished = bought("Q", 1, giving(15))
  expect assessed([finished, bought("Q", 2, [sawn(good, cracked + 1)])]) == assessed([finished])
}

test "sawing the same stone thinner changes nothing about its quarry" (good: Few, cracked: Few) {
  thick = bought("Q", 1, [sawn(good + 1, cracked), :finished(:shape)])
  thin = bought("Q", 1, [sawn(2 * good + 2, 2 * cracked, thickness: 15), :finished(:shape)])
  expect thin.tally().blade == 2 * thick.tally().blade
  expect assessed([thin]) == assessed([thick])
}

type Thin = Thickness where it <= 20
type Narrow = Kerf where it <= 6
type Times = Int where 2 <= it <= 3
type Slabs = Int where 0 <= it <= 5

test "any thickness and any blade leave the whole ranking as it was" (
  thickness: Thin,
  kerf: Narrow,
  other_kerf: Narrow,
  times: Times,
  good: Slabs,
  cracked: Slabs,
) {
  thicker = (thickness + kerf) * times - other_kerf
  logs: List<Work> = [
    sawn((good + 1) * times, cracked * times, thickness: thickness, kerf: kerf),
    sawn(good + 1, cracked, thickness: thicker, kerf: other_kerf),
  ]
  rankings = logs.map(sawing => {
    blocks = [1, 2, 3].map(day => bought("Q", day, [sawing, :finished(:shape)]))
      + [bought("Rival", 1, giving(4))]
    rank(blocks, yard).map(quarry => (quarry.name, quarry.assessment))
  })

  expect rankings[0] == rankings[1]
}

// The piece is big, so it's priced as slabs that crack as the others did.
fn judged_with_a_piece(works: [Work]) -> Assessment {
  rest: List<Work> = [:set_aside(Cuboid { length: 200, width: 100, height: 10 }), :finished(:shape)]
  assessed([bought("Q", 1, giving(9)), bought("Q", 2, giving(7)), bought("Q", 3, works + rest)])
}

test "a quarry is judged as if the saw had shown what was later found or saved" (found: Few) {
  expect judged_with_a_piece([sawn(9, 4), broke(1, found + 1, :hidden_crack)])
    == judged_with_a_piece([sawn(8 - found, 5 + found)])

  // Half of each of four rejects is as much as two whole slabs, or four of half the thickness.
  saved = judged_with_a_piece([sawn(found + 2, 2)])
  expect judged_with_a_piece([sawn(found, 4), cut_down(1, 4, :rejects, (100, 100))]) == saved
  expect judged_with_a_piece([
    sawn(2 * found, 8, thickness: 15),
    cut_down(1, 8, :rejects, (100, 100)),
  ]) == saved
}

type Height = Int where 100 <= it <= 150
type Heavy = Weight where it >= 1
data Varied { height: Height, weight: Heavy, price: Price, freight: Price, good: Slices }
type Delivery = List<Varied> where 1 <= it.size <= 5

test "each block's waste counts at its own size, price and freight" (delivery: Delivery) {
  var blocks = List<Block>(), paid = 0.0, tonnes = 0.0
  for one in delivery {
    Varied { height, weight, price, freight, good } = one
    size = Cuboid { length: 200, width: 100, height }
    purchase = Purchase { ..five_tonnes(), size, weight, price, freight }
    blocks.push(block_after(giving(good), purchase: purchase))
    paid += F64(price + freight) * F64(weight) * F64(height - 4 * good) / F64(height)
    tonnes += F64(weight)
  }

  // A block's stone and its freight are each paid for to the paisa.
  expect (F64(assessed(blocks).waste) - paid / tonnes).abs() <= 0.51
}

test "a quarry's waste is rounded only once, and a half goes up" {
  // It wastes 4.40 rupees, which the block's page shows as 4.
  light = Purchase { ..five_tonnes(), weight: 0.01, price: 1700 }
  expect assessed([block_after([sawn(20, 0)], purchase: light)]).waste == 440

  // Each wastes a third of its cost, and together that's 301.50 rupees for 3 tonnes.
  size = Cuboid { length: 200, width: 100, height: 120 }
  thirds = [Price(301), 301, 302.50].map(
    price => block_after([sawn(20, 0), :finished(:shape)], purchase: Purchase {
      ..five_tonnes(),
      size,
      weight: 1,
      price,
      freight: 0,
    })
  )
  expect assessed(thirds).waste == 101
}

test "waste is priced for thousands of the dearest and largest blocks" {
  set_time_limit(120s)
  expect assessed(giants(:cracked, 6000, 200, 1_000_000)).waste == 2_000_000
}

fn marked(blocks: [Block]) -> Text {
  ranked = rank(blocks, yard)
  ranked[most_wasteful(ranked) else return "none"].name
}

test "a quarry is most wasteful only beside another that's judged, and with no equal" {
  (bad, good) = (bought("Bad", 1, giving(5)), bought("Good", 1, giving(15)))
  expect marked([]) == "none"
  expect marked([bad, bought("Open", 1, [sawn(0, 19)])]) == "none"
  expect marked([bad, good, bought("Also good", 1, giving(15))]) == "Bad"
  expect marked([bad, good, bought("Rubble", 1, [:finished(:flaws)])]) == "Rubble"

  // Bad wastes 2,400 rupees a tonne, and these 2,400.40 and 2,400.80.
  expect marked([bad, good, bought("Close", 1, giving(5), price: 2500.50)]) == "none"
  expect marked([bad, good, bought("Worse", 1, giving(5), price: 2501)]) == "Worse"
}
