part of ranking

proof fn groups_share_out_blocks(
  blocks: [Block],
  groups: Map<Text, List<Block>>,
  quarries: [Quarry],
) {
  require every block in blocks { unicode.name_key(block.purchase.quarry) returns _ }
  require every block in blocks { groups.has(unicode.name_key(block.purchase.quarry)) }
  require every name, group in groups {
    identical(group, blocks.filter(block => unicode.name_key(block.purchase.quarry) == name))
  }

  require quarries.size == groups.size
  require every i, quarry in quarries {
    is_permutation(quarry.blocks, groups.entry_list()[i].value)
      and quarry.blocks.size > 0
      and quarry.name == quarry.blocks[0].purchase.quarry
  }

  claim share_out(quarries, blocks)

  pairs = groups.entry_list()
  prove every i, quarry in quarries { unicode.name_key(quarry.name) returns _ } by {
    prove every block in pairs[i].value { unicode.name_key(block.purchase.quarry) returns _ }
    prove every block in quarry.blocks { unicode.name_key(block.purchase.quarry) returns _ }
  }

  prove every i, quarry in quarries { unicode.name_key(quarry.name) == pairs[i].key } by {
    prove identical(
      pairs[i].value,
      blocks.filter(block => unicode.name_key(block.purchase.quarry) == pairs[i].key),
    )
    prove every block in pairs[i].value { unicode.name_key(block.purchase.quarry) == pairs[i].key }
    prove every block in quarry.blocks { unicode.name_key(block.purchase.quarry) == pairs[i].key }
    prove unicode.name_key(quarry.blocks[0].purchase.quarry) == pairs[i].key
  }

  prove every block in blocks {
    any quarry in quarries { quarry.should_have(block) }
  } by {
    prove any i in 0..pairs.size { pairs[i].key == unicode.name_key(block.purchase.quarry) }
  }

  prove quarries.all_distinct(quarry => unicode.name_key(quarry.name))
}

proof fn findings_survive_sorting(unsorted: [Quarry], sorted: [Quarry], terms: Terms) {
  require is_permutation(unsorted, sorted)
  require every quarry in unsorted { quarry.follows_its_blocks(terms) }
  claim every quarry in sorted { quarry.follows_its_blocks(terms) }
}
