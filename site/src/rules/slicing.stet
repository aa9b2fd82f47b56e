// The proofs that the yard's own choices never count for or against a quarry, from a block's log to
// the ranking. Those are how thin it saws, whether it sells a piece, and what it does with sound
// slabs.
import ./block { Block, Purchase, knows_its_cuts, ledger_for }
import ./entry { Breakage, Cutting, Entry }
import ./evidence { Evidence, evidence_of }
import ./grain {
  have_same_stone, same_stone_has_same_grain, slicing_keeps_same_stone, use_same_stone,
}
import ./ledger { Ledger, is_posted }
import ./logged { cut_for }
import ./quarry { have_same_findings, rank, same_evidence_gives_same_findings }
import ./terms { Terms }

pub spec fn differ_only_in_slicing(a: Block, b: Block) -> Bool {
  a.purchase == b.purchase and are_alike(a.entries, b.entries)
}

spec fn are_alike(a: [Entry], b: [Entry]) -> Bool {
  a.size == b.size and every i in 0..a.size {
    use_same_stone(a[i], cut_for(a[..i], a[i].work), b[i], cut_for(b[..i], b[i].work))
  }
}

// Saw the same stone to other thicknesses or with other blades, leaving the same trim, and each
// quarry keeps its quality, its cost and its highest price.
pub proof fn slicing_never_counts_against_a_quarry(a: [Block], b: [Block], terms: Terms) {
  require a.size == b.size and every i in 0..a.size { differ_only_in_slicing(a[i], b[i]) }
  claim if rank(a, terms) returns first and rank(b, terms) returns second {
    have_same_findings(first, second)
  }

  prove every i in 0..a.size { Evidence.of(a[i]) == Evidence.of(b[i]) } by {
    alike_logs_leave_same_stone(a[i].purchase, a[i].entries, b[i].entries, a[i].ledger, b[i].ledger)
    same_stone_has_same_grain(a[i].ledger, b[i].ledger)
  }

  same_evidence_gives_same_findings(a, b, terms)
}

// The second is the first, or the first with one more entry, which sells a piece.
pub spec fn differ_only_in_a_sale(a: Block, b: Block) -> Bool {
  a.purchase == b.purchase
    and (a.entries == b.entries
      or (b.entries.last() is some(sale)
        and sale.work is :piece_sold(_)
        and b.entries == a.entries + [sale]))
}

// Sell a piece, at any price, and each quarry keeps its quality, its cost and its highest price.
pub proof fn selling_a_piece_changes_no_quarry(a: [Block], b: [Block], terms: Terms) {
  require a.size == b.size and every i in 0..a.size { differ_only_in_a_sale(a[i], b[i]) }
  claim if rank(a, terms) returns first and rank(b, terms) returns second {
    have_same_findings(first, second)
  }

  prove every i in 0..a.size { Evidence.of(a[i]) == Evidence.of(b[i]) } by {
    sale_leaves_same_stone(a[i], b[i])
    same_stone_has_same_grain(a[i].ledger, b[i].ledger)
  }

  same_evidence_gives_same_findings(a, b, terms)
}

proof fn sale_leaves_same_stone(a: Block, b: Block) {
  require differ_only_in_a_sale(a, b)
  claim have_same_stone(a.ledger, b.ledger)

  if b.entries.last() is some(last) and a.entries != b.entries { last_was_posted(a, last, b) }
}

// The second is the first, or the first with one more entry, which breaks slabs in handling, or
// cuts down good or broken ones.
pub spec fn differ_only_in_the_yard(a: Block, b: Block) -> Bool {
  a.purchase == b.purchase
    and (a.entries == b.entries
      or (b.entries.last() is some(last)
        and last.work is :slabs_broke(Breakage { fault: :handling, .. })
          | :cut_down(Cutting { pile: :good | :broken, .. })
        and b.entries == a.entries + [last]))
}

// Drop sound slabs or cut them down, and each quarry keeps its quality, its cost and its highest
// price.
pub proof fn yard_losses_change_no_quarry(a: [Block], b: [Block], terms: Terms) {
  require a.size == b.size and every i in 0..a.size { differ_only_in_the_yard(a[i], b[i]) }
  claim if rank(a, terms) returns first and rank(b, terms) returns second {
    have_same_findings(first, second)
  }

  prove every i in 0..a.size { Evidence.of(a[i]) == Evidence.of(b[i]) } by {
    yard_leaves_same_stone(a[i], b[i])
    same_stone_has_same_grain(a[i].ledger, b[i].ledger)
  }

  same_evidence_gives_same_findings(a, b, terms)
}

proof fn yard_leaves_same_stone(a: Block, b: Block) {
  require differ_only_in_the_yard(a, b)
  claim have_same_stone(a.ledger, b.ledger)

  if b.entries.last() is some(last) and a.entries != b.entries { last_was_posted(a, last, b) }
}

proof fn last_was_posted(a: Block, last: Entry, b: Block) {
  require a.purchase == b.purchase and b.entries == a.entries + [last]
  claim a.ledger.allows(last) and is_posted(a.ledger, last, b.ledger)

  prove b.entries[..b.entries.size - 1] == a.entries
}

proof fn alike_logs_leave_same_stone(
  purchase: Purchase,
  a: [Entry],
  b: [Entry],
  from_a: Ledger,
  from_b: Ledger,
) {
  require are_alike(a, b)
  require identical(ledger_for(purchase, a), some(from_a))
    and identical(ledger_for(purchase, b), some(from_b))
  claim have_same_stone(from_a, from_b)

  last = a.size - 1
  if last >= 0
      and ledger_for(purchase, a[..last]) is some(before_a)
      and ledger_for(purchase, b[..last]) is some(before_b) {
    alike_logs_leave_same_stone(purchase, a[..last], b[..last], before_a, before_b)
    knows_its_cuts(purchase, a[..last], before_a, a[last].work)
    knows_its_cuts(purchase, b[..last], before_b, b[last].work)
    slicing_keeps_same_stone(before_a, before_b, a[last], b[last], from_a, from_b)
  }
}
