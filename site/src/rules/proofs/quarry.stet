part of quarry

proof fn last_is_newest(blocks: [Block]) {
  spec last = blocks.size - 1

  require blocks.size > 0
  require every block in blocks { not is_newer(block.purchase, blocks[last].purchase) }

  claim is_newest_freight(blocks[last].purchase.freight, evidence_of(blocks))

  newest = Evidence.of(blocks[last])
  prove evidence_of(blocks)[last] == newest
}

proof fn groups_share_out_blocks(
  blocks: [Block],
  groups: Map<Text, List<Block>>,
  quarries: [Quarry],
) {
  require every block in blocks { unicode.name_key(block.purchase.quarry) returns _ }
  require every block in blocks { groups.has(unicode.name_key(block.purchase.quarry)) }
  require every name, group in groups {
    identical(group, blocks.filter(block => unicode.name_key(block.purchase.quarry) == name))
  }

  require quarries.size == groups.size
  require every i, quarry in quarries {
    is_permutation(quarry.blocks, groups.entry_list()[i].value)
      and quarry.blocks.size > 0
      and quarry.name == quarry.blocks[0].purchase.quarry
  }

  claim share_out(quarries, blocks)

  pairs = groups.entry_list()
  prove every i, quarry in quarries { unicode.name_key(quarry.name) returns _ } by {
    prove every block in pairs[i].value { unicode.name_key(block.purchase.quarry) returns _ }
    prove every block in quarry.blocks { unicode.name_key(block.purchase.quarry) returns _ }
  }

  prove every i, quarry in quarries { unicode.name_key(quarry.name) == pairs[i].key } by {
    prove identical(
      pairs[i].value,
      blocks.filter(block => unicode.name_key(block.purchase.quarry) == pairs[i].key),
    )
    prove every block in pairs[i].value { unicode.name_key(block.purchase.quarry) == pairs[i].key }
    prove every block in quarry.blocks { unicode.name_key(block.purchase.quarry) == pairs[i].key }
    prove unicode.name_key(quarry.blocks[0].purchase.quarry) == pairs[i].key
  }

  prove every block in blocks {
    any quarry in quarries { quarry.should_have(block) }
  } by {
    prove any i in 0..pairs.size { pairs[i].key == unicode.name_key(block.purchase.quarry) }
  }

  prove quarries.all_distinct(quarry => unicode.name_key(quarry.name))
}

proof fn findings_survive_sorting(unsorted: [Quarry], sorted: [Quarry], terms: Terms) {
  require is_permutation(unsorted, sorted)
  require every quarry in unsorted { quarry.follows_its_blocks(terms) }
  claim every quarry in sorted { quarry.follows_its_blocks(terms) }
}

proof fn same_quarry_has_same_findings(
  a: [Block],
  b: [Block],
  first: Quarry,
  second: Quarry,
  terms: Terms,
) {
  require evidence_of(a) == evidence_of(b)
  require unicode.name_key(first.name) == unicode.name_key(second.name)
  require is_permutation(first.blocks, a.filter(block => first.should_have(block)))
  require is_permutation(second.blocks, b.filter(block => second.should_have(block)))
  require first.follows_its_blocks(terms) and second.follows_its_blocks(terms)
  claim first.freight == second.freight and first.assessment == second.assessment

  key = unicode.name_key(first.name)
  evidence_of_some(
    a,
    block => first.should_have(block),
    one => unicode.name_key(one.purchase.quarry) == key,
  )
  evidence_of_some(
    b,
    block => second.should_have(block),
    one => unicode.name_key(one.purchase.quarry) == key,
  )
  permutation_map(
    first.blocks,
    a.filter(block => first.should_have(block)),
    block => Evidence.of(block),
  )
  permutation_map(
    second.blocks,
    b.filter(block => second.should_have(block)),
    block => Evidence.of(block),
  )
  (mine, theirs) = (evidence_of(first.blocks), evidence_of(second.blocks))
  prove is_permutation(mine, theirs)
  one_newest_freight(mine, theirs, first.freight, second.freight)
  one_assessment(mine, theirs, first.assessment, second.assessment, first.freight, terms)
}

proof fn one_newest_freight(a: [Evidence], b: [Evidence], first: Rupees, second: Rupees) {
  require is_permutation(a, b) and is_newest_freight(first, a) and is_newest_freight(second, b)
  claim first == second
}

proof fn one_assessment(
  a: [Evidence],
  b: [Evidence],
  first: Assessment?,
  second: Assessment?,
  freight: Rupees,
  terms: Terms,
) {
  require is_permutation(a, b)
  require is_assessed(first, a, freight, terms) and is_assessed(second, b, freight, terms)
  claim first == second

  count = terms.recent_blocks
  filter_same(a, one => one.is_recent(a, count), one => one.is_recent(b, count))
  if first is some(mine) and second is some(theirs) {
    one_total(recent_among(a, count), recent_among(b, count), mine.lot, theirs.lot, terms.standard)
    prove mine.quality == theirs.quality
    (past, other_past) = (past_among(a, count), past_among(b, count))
    prove is_permutation(past, other_past)
    filter_same(past, one => one.is_recent(past, count), one => one.is_recent(other_past, count))
    one_change(
      previous_among(a, count),
      previous_among(b, count),
      mine.change,
      theirs.change,
      mine.quality,
      terms,
    )
  }
}

proof fn one_total(a: [Evidence], b: [Evidence], first: Lot, second: Lot, standard: Cut) {
  require is_permutation(a, b)
    and first.is_total_of(a, standard)
    and second.is_total_of(b, standard)
  claim first == second
}

proof fn one_change(
  a: [Evidence],
  b: [Evidence],
  first: Percent?,
  second: Percent?,
  now: Percent,
  terms: Terms,
) {
  require is_permutation(a, b)
    and is_change(first, now, a, terms)
    and is_change(second, now, b, terms)
  claim first == second
}
