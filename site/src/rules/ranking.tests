// The blocks and the plain model of judging come from assessment.tests.
import ./assessment { Book, bought, giving, judged_plainly, yard }
import ./block { Purchase }
import ./entry { Work }
import ./fixtures { block_after, five_tonnes, sawn }
import ./measures { Kerf, Price, Thickness }

test "the cheapest tonne needn't be the cheapest slab" {
  blocks = [bought("Cheap", 1, giving(8), price: 1500), bought("Dear", 1, giving(16))]

  // 10,000 rupees for 172.2 sq ft, and 15,000 for 344.4.
  expect rank(blocks, yard).map(quarry => "{quarry.name} {quarry.cost() else 0}")
    == ["Dear 4355", "Cheap 5806"]
}

test "a quarry's name is the same in any case, and those with no cost come last" {
  blocks = [
    bought("Aravalli", 1, [sawn(5, 0)]),
    bought("Broken", 1, [:finished(:flaws)]),
    bought("red hill ", 2, giving(10)),
    bought("Red Hill", 1, giving(10)),
  ]
  expect rank(blocks, yard).map(quarry => "{quarry.name} {quarry.blocks.size}")
    == ["Red Hill 2", "Aravalli 1", "Broken 1"]
  expect rank([], yard).is_empty()
}

test "of one day's blocks, the highest mark gives the freight, in whatever order they come" {
  blocks = [("B-9", Price(900)), ("B-10", 300), ("B-10", 400), ("B-8", 800)].map(
    ((mark, freight)) => block_after(giving(10), purchase: Purchase {
      ..five_tonnes(),
      mark,
      freight,
    })
  )
  expect rank(blocks, yard)[0].freight == 400
  expect rank(blocks.reversed(), yard)[0].freight == 400
}

test "the ranking agrees with a plain model" (book: Book) {
  blocks = book.map(
    one => bought(
      one.source.typed,
      one.day,
      if one.is_finished { giving(one.good) } else { [sawn(one.good, 0)] },
    )
  )
  ranked = rank(blocks, yard)
  expect ranked.size == Set.of(book.map(one => Text(one.source.quarry))).size
  for quarry in ranked {
    own = book.filter(one => one.source.quarry == quarry.name.trim().lower_ascii())
    judged = judged_plainly(own)
    expect quarry.blocks.size == own.size
    expect (quarry.assessment?.lot.count else 0) == judged.size
    found = quarry.assessment else continue

    // A slab is 5% of a block and 21.5278 sq ft, which earns 80 rupees a sq ft after the margin.
    slabs = F64(judged.sum(one => Int(one.good))) / F64(judged.size)
    expect (F64(found.quality) - 5.0 * slabs).abs() < 0.1
    expect (F64(found.cost else 0) / 100.0 - 15_000.0 / (21.5278 * slabs)).abs() < 0.01
    ceiling = (21.527821 * slabs * 80.0 / 5.0 - 500.0).floor()
    expect F64(found.ceiling else -1) == max(ceiling, -1.0)

    // Without its cut, a slab is 4% of a block, and all the rest is waste at 3,000 a tonne.
    expect F64(found.waste) == (3000.0 - 120.0 * slabs).round()
  }
}

type Thin = Thickness where it <= 20
type Narrow = Kerf where it <= 6
type Times = Int where 2 <= it <= 3
type Slabs = Int where 0 <= it <= 5

test "any thickness and any blade leave the whole ranking as it was" (
  thickness: Thin,
  kerf: Narrow,
  other_kerf: Narrow,
  times: Times,
  good: Slabs,
  cracked: Slabs,
) {
  thicker = (thickness + kerf) * times - other_kerf
  logs: List<Work> = [
    sawn((good + 1) * times, cracked * times, thickness: thickness, kerf: kerf),
    sawn(good + 1, cracked, thickness: thicker, kerf: other_kerf),
  ]
  rankings = logs.map(sawing => {
    blocks = [1, 2, 3].map(day => bought("Q", day, [sawing, :finished(:shape)]))
      + [bought("Rival", 1, giving(4))]
    rank(blocks, yard).map(quarry => (quarry.name, quarry.assessment))
  })

  expect rankings[0] == rankings[1]
}

fn marked(blocks: [Block]) -> Text {
  ranked = rank(blocks, yard)
  ranked[most_wasteful(ranked) else return "none"].name
}

test "a quarry is most wasteful only beside another that's judged, and with no equal" {
  (bad, good) = (bought("Bad", 1, giving(5)), bought("Good", 1, giving(15)))
  expect marked([]) == "none"
  expect marked([bad, bought("Open", 1, [sawn(0, 19)])]) == "none"
  expect marked([bad, good, bought("Also good", 1, giving(15))]) == "Bad"
  expect marked([bad, good, bought("Rubble", 1, [:finished(:flaws)])]) == "Rubble"

  // Bad wastes 2,400 rupees a tonne, and these 2,400.40 and 2,400.80.
  expect marked([bad, good, bought("Close", 1, giving(5), price: 2500.50)]) == "none"
  expect marked([bad, good, bought("Worse", 1, giving(5), price: 2501)]) == "Worse"
}
