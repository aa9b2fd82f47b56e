import ./rules/ranking { rank }
import ./rules/recency { recent }
import ./rules/terms { Terms }

test "the sample shows that the cheapest tonne can be the dearest slab" {
  made = blocks(Date.of(2027, 1, 9) else panic("that's a date"))
  expect rank(made, Terms {}).map(quarry => quarry.name)
    == ["Dholpur Beige", "Bijolia Grey", "Bansi Pink", "Karauli Red"]
  expect made.any(block => block.stage() == :sawing)
}

test "each sample quarry shows slabs that broke for both causes, and some that were cut down" {
  for source in rank(blocks(Date.of(2027, 1, 9) else panic("that's a date")), Terms {}) {
    works = recent(source.blocks, 4).flat_map(block => block.entries.map(entry => entry.work))
    for fault in Fault.all {
      expect works.any(work => work is :slabs_broke(breakage) and breakage.fault == fault)
    }

    expect works.any(work => work is :cut_down(_))
  }
}
