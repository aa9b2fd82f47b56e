// The yard's own doings never count for or against a quarry. The three rules below prove that, from
// a block's log to the ranking, for how thin it saws, the pieces it sells and the slabs it loses.
import ./block { Block, Purchase, knows_its_cuts, ledger_for }
import ./entry { Breakage, Cutting, Entry, Work }
import ./evidence { Evidence }
import ./findings { have_same_findings, same_evidence_gives_same_findings }
import ./grain {
  have_same_stone, same_stone_has_same_grain, slicing_keeps_same_stone, use_same_stone,
}
import ./ledger { Ledger, is_posted }
import ./logged { cut_for }
import ./ranking { rank }
import ./terms { Terms }

part proofs/fairness

// Each quarry has the same quality, trend, cost for a slab, cost of waste and highest price.
pub spec fn rank_alike(a: [Block], b: [Block], terms: Terms) -> Bool {
  if rank(a, terms) returns first and rank(b, terms) returns second {
    have_same_findings(first, second)
  }
}

// Saw the same stone to other thicknesses or with other blades, leaving the same trim.
pub proof fn slicing_never_counts_against_a_quarry(a: [Block], b: [Block], terms: Terms) {
  require a.size == b.size and every i in 0..a.size { differ_only_in_slicing(a[i], b[i]) }
  claim rank_alike(a, b, terms)

  prove every i in 0..a.size { have_same_stone(a[i].ledger, b[i].ledger) } by {
    alike_logs_leave_same_stone(a[i].purchase, a[i].entries, b[i].entries, a[i].ledger, b[i].ledger)
  }

  same_stone_gives_same_findings(a, b, terms)
}

// Sell a piece, at any price.
pub proof fn selling_a_piece_changes_no_quarry(a: [Block], b: [Block], terms: Terms) {
  require a.size == b.size and every i in 0..a.size { adds_at_most(a[i], b[i], is_piece_sale) }
  claim rank_alike(a, b, terms)

  added_work_changes_no_quarry(a, b, terms)
}

// Break slabs in handling, or cut down good or broken ones.
pub proof fn yard_losses_change_no_quarry(a: [Block], b: [Block], terms: Terms) {
  require a.size == b.size and every i in 0..a.size { adds_at_most(a[i], b[i], is_yard_loss) }
  claim rank_alike(a, b, terms)

  added_work_changes_no_quarry(a, b, terms)
}

pub spec fn differ_only_in_slicing(a: Block, b: Block) -> Bool {
  a.purchase == b.purchase and are_alike(a.entries, b.entries)
}

spec fn are_alike(a: [Entry], b: [Entry]) -> Bool {
  a.size == b.size and every i in 0..a.size {
    use_same_stone(a[i], cut_for(a[..i], a[i].work), b[i], cut_for(b[..i], b[i].work))
  }
}

// The second is the first, or the first with one more entry, of the given kind.
pub spec fn adds_at_most(a: Block, b: Block, is_of_kind: fn(Work) -> Bool) -> Bool {
  a.purchase == b.purchase
    and (a.entries == b.entries
      or (b.entries.last() is some(last)
        and is_of_kind(last.work)
        and b.entries == a.entries + [last]))
}

pub spec fn is_piece_sale(work: Work) -> Bool { work is :piece_sold(_) }

pub spec fn is_yard_loss(work: Work) -> Bool {
  work is :slabs_broke(Breakage { fault: :handling, .. })
    | :cut_down(Cutting { pile: :good | :broken, .. })
}
