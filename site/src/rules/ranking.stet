// Gathers blocks by quarry, and compares the quarries.
import unicode
import ./assessment { Assessment }
import ./block { Block }
import ./quarry { Quarry }
import ./terms { Terms }

part proofs/ranking

// Every block is under the one quarry that has its name, once, and under no other.
pub spec fn share_out(quarries: [Quarry], blocks: [Block]) -> Bool {
  (every block in blocks {
    any quarry in quarries { quarry.should_have(block) }
  })
    and quarries.all_distinct(quarry => unicode.name_key(quarry.name))
    and every quarry in quarries {
      is_permutation(quarry.blocks, blocks.filter(block => quarry.should_have(block)))
    }
}

fn gather(blocks: [Block], terms: Terms) -> List<Quarry> {
  claim every quarry in result { quarry.follows_its_blocks(terms) }
  claim share_out(result, blocks)

  groups = blocks.group_by(block => unicode.name_key(block.purchase.quarry))
  quarries = groups.values().map(group => Quarry.of(group, terms))
  proof groups_share_out_blocks(blocks, groups, quarries)
  quarries
}

// Every quarry, from the cheapest for a usable slab. Those that have no such cost come last.
pub fn rank(blocks: [Block], terms: Terms) -> List<Quarry> {
  claim every i in 1..result.size {
    if result[i].assessment is some(Assessment { cost: some(later), .. }) {
      result[i - 1].assessment is some(Assessment { cost: some(earlier), .. }) and earlier <= later
    }
  }

  claim share_out(result, blocks)
  claim every quarry in result { quarry.follows_its_blocks(terms) }

  var quarries = gather(blocks, terms)
  spec unsorted = quarries
  quarries.sort_by(quarry => quarry.name[..])
  quarries.sort_by(quarry => (quarry.cost() is none, quarry.cost() else 0))
  proof findings_survive_sorting(unsorted, quarries, terms)
  quarries
}

// Whether the quarry at `at` is judged, and wastes more than every other that is, and one other is.
spec fn wastes_most(quarries: [Quarry], at: Int) -> Bool {
  found = quarries.get(at)?.assessment else return false
  (any i, other in quarries { i != at and other.assessment is not none })
    and every i, other in quarries {
      if i != at and other.assessment is some(theirs) { theirs.waste < found.waste }
    }
}

// Its place in the list. Figures are compared as they're shown, in whole rupees.
pub fn most_wasteful(quarries: [Quarry]) -> Int? {
  claim every at: Int { (result == at) == wastes_most(quarries, at) }

  figures = quarries.map(quarry => quarry.assessment?.waste)
  highest = try figures.filter_map(figure => figure).max()
  if figures.count(figure => figure is not none) < 2 { return none }
  if figures.count(figure => figure == highest) > 1 { return none }
  figures.find(highest)
}
