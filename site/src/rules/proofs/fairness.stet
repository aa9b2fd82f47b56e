part of fairness

proof fn same_stone_gives_same_findings(a: [Block], b: [Block], terms: Terms) {
  require a.size == b.size and every i in 0..a.size {
    a[i].purchase == b[i].purchase and have_same_stone(a[i].ledger, b[i].ledger)
  }

  claim rank_alike(a, b, terms)

  prove every i in 0..a.size { Evidence.of(a[i]) == Evidence.of(b[i]) } by {
    same_stone_has_same_grain(a[i].ledger, b[i].ledger)
  }

  same_evidence_gives_same_findings(a, b, terms)
}

proof fn added_work_changes_no_quarry(a: [Block], b: [Block], terms: Terms) {
  require a.size == b.size and every i in 0..a.size {
    adds_at_most(a[i], b[i], is_piece_sale) or adds_at_most(a[i], b[i], is_yard_loss)
  }

  claim rank_alike(a, b, terms)

  prove every i in 0..a.size { have_same_stone(a[i].ledger, b[i].ledger) } by {
    added_work_leaves_same_stone(a[i], b[i])
  }

  same_stone_gives_same_findings(a, b, terms)
}

proof fn added_work_leaves_same_stone(a: Block, b: Block) {
  require adds_at_most(a, b, is_piece_sale) or adds_at_most(a, b, is_yard_loss)
  claim have_same_stone(a.ledger, b.ledger)

  if b.entries.last() is some(last) and a.entries != b.entries { last_was_posted(a, last, b) }
}

proof fn last_was_posted(a: Block, last: Entry, b: Block) {
  require a.purchase == b.purchase and b.entries == a.entries + [last]
  claim a.ledger.allows(last) and is_posted(a.ledger, last, b.ledger)

  prove b.entries[..b.entries.size - 1] == a.entries
}

proof fn alike_logs_leave_same_stone(
  purchase: Purchase,
  a: [Entry],
  b: [Entry],
  from_a: Ledger,
  from_b: Ledger,
) {
  require are_alike(a, b)
  require identical(ledger_for(purchase, a), some(from_a))
    and identical(ledger_for(purchase, b), some(from_b))
  claim have_same_stone(from_a, from_b)

  last = a.size - 1
  if last >= 0
      and ledger_for(purchase, a[..last]) is some(before_a)
      and ledger_for(purchase, b[..last]) is some(before_b) {
    alike_logs_leave_same_stone(purchase, a[..last], b[..last], before_a, before_b)
    knows_its_cuts(purchase, a[..last], before_a, a[last].work)
    knows_its_cuts(purchase, b[..last], before_b, b[last].work)
    slicing_keeps_same_stone(before_a, before_b, a[last], b[last], from_a, from_b)
  }
}
