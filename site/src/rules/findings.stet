// The proof that a quarry's figures follow from the evidence of its blocks, and from nothing else.
import unicode
import ./assessment { one_assessment }
import ./block { Block }
import ./evidence { Evidence, evidence_of, evidence_of_some }
import ./measures { Rupees }
import ./quarry { Quarry, is_newest_freight }
import ./ranking { rank }
import ./terms { Terms }

pub spec fn have_same_findings(a: [Quarry], b: [Quarry]) -> Bool {
  every first in a {
    every second in b {
      if first.is_named(second.name) returns true {
        first.freight == second.freight and first.assessment == second.assessment
      }
    }
  }
}

// Nothing about a block counts but its purchase, its grain, its pieces and whether it's finished.
pub proof fn same_evidence_gives_same_findings(a: [Block], b: [Block], terms: Terms) {
  require evidence_of(a) == evidence_of(b)
  claim if rank(a, terms) returns first and rank(b, terms) returns second {
    have_same_findings(first, second)
  }

  if rank(a, terms) returns ours and rank(b, terms) returns others {
    prove every first in ours {
      every second in others {
        if first.is_named(second.name) returns true {
          first.freight == second.freight and first.assessment == second.assessment
        }
      }
    } by {
      prove is_permutation(first.blocks, a.filter(block => first.should_have(block)))
      prove first.follows_its_blocks(terms)
      same_quarry_has_same_findings(a, b, first, second, terms)
    }
  }
}

proof fn same_quarry_has_same_findings(
  a: [Block],
  b: [Block],
  first: Quarry,
  second: Quarry,
  terms: Terms,
) {
  require evidence_of(a) == evidence_of(b)
  require unicode.name_key(first.name) == unicode.name_key(second.name)
  require is_permutation(first.blocks, a.filter(block => first.should_have(block)))
  require is_permutation(second.blocks, b.filter(block => second.should_have(block)))
  require first.follows_its_blocks(terms) and second.follows_its_blocks(terms)
  claim first.freight == second.freight and first.assessment == second.assessment

  key = unicode.name_key(first.name)
  evidence_of_some(
    a,
    block => first.should_have(block),
    one => unicode.name_key(one.purchase.quarry) == key,
  )
  evidence_of_some(
    b,
    block => second.should_have(block),
    one => unicode.name_key(one.purchase.quarry) == key,
  )
  permutation_map(
    first.blocks,
    a.filter(block => first.should_have(block)),
    block => Evidence.of(block),
  )
  permutation_map(
    second.blocks,
    b.filter(block => second.should_have(block)),
    block => Evidence.of(block),
  )
  (mine, theirs) = (evidence_of(first.blocks), evidence_of(second.blocks))
  prove is_permutation(mine, theirs)
  one_newest_freight(mine, theirs, first.freight, second.freight)
  one_assessment(mine, theirs, first.assessment, second.assessment, first.freight, terms)
}

proof fn one_newest_freight(a: [Evidence], b: [Evidence], first: Rupees, second: Rupees) {
  require is_permutation(a, b) and is_newest_freight(first, a) and is_newest_freight(second, b)
  claim first == second
}
