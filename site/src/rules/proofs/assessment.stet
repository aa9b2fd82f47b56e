part of assessment

// The same evidence, in any order, has just one assessment.
pub proof fn one_assessment(
  a: [Evidence],
  b: [Evidence],
  first: Assessment?,
  second: Assessment?,
  freight: Rupees,
  terms: Terms,
) {
  require is_permutation(a, b)
  require is_assessed(first, a, freight, terms) and is_assessed(second, b, freight, terms)
  claim first == second

  count = terms.recent_blocks
  filter_same(a, one => one.is_recent(a, count), one => one.is_recent(b, count))
  if first is some(mine) and second is some(theirs) {
    one_total(recent_among(a, count), recent_among(b, count), mine.lot, theirs.lot, terms.standard)
    prove mine.quality == theirs.quality
    (past, other_past) = (past_among(a, count), past_among(b, count))
    prove is_permutation(past, other_past)
    filter_same(past, one => one.is_recent(past, count), one => one.is_recent(other_past, count))
    one_change(
      previous_among(a, count),
      previous_among(b, count),
      mine.change,
      theirs.change,
      mine.quality,
      terms,
    )
  }
}

proof fn one_total(a: [Evidence], b: [Evidence], first: Lot, second: Lot, standard: Cut) {
  require is_permutation(a, b)
    and first.is_total_of(a, standard)
    and second.is_total_of(b, standard)
  claim first == second
}

proof fn one_change(
  a: [Evidence],
  b: [Evidence],
  first: Percent?,
  second: Percent?,
  now: Percent,
  terms: Terms,
) {
  require is_permutation(a, b)
    and is_change(first, now, a, terms)
    and is_change(second, now, b, terms)
  claim first == second
}
