// Chooses the blocks that a quarry is judged on, and those that its trend compares them with.
import time
import ./block { Block }
import ./evidence {
  Evidence, are_all_before, evidence_of, evidence_of_recent, evidence_of_some, past_among,
  previous_among, recent_among,
}
import ./terms { Window }

part proofs/recency

// The blocks that a quarry is judged on: the last `count` finished ones to have been bought, with
// any others from the same day. A partly sawn block would mislead, since most of a block's trim is
// only written off at the end.
pub fn recent(blocks: [Block], count: Window) -> List<Block> {
  claim identical(
    result,
    blocks.filter(block => Evidence.of(block).is_recent(evidence_of(blocks), count)),
  )
  claim result.all(block => block.ledger.uncut == 0)
  claim result.is_empty() == blocks.all(block => block.ledger.uncut > 0)

  // A quarry is never judged on fewer blocks than it could be, or on old ones in place of new.
  claim result.size >= min(count, blocks.count(block => block.ledger.uncut == 0))
  claim every picked in result {
    every other in blocks {
      if other.ledger.uncut == 0 and other.purchase.bought_on >= picked.purchase.bought_on {
        result.any(block => identical(block, other))
      }
    }
  }

  finished = blocks.filter(block => block.stage() == :finished)
  if finished.size <= count {
    proof all_are_recent(blocks, count)
    return finished
  }

  days = finished.map(block => block.purchase.bought_on.day_number()).sorted()
  cutoff = days[days.size - count]
  proof recent_from_cutoff(blocks, count, days, cutoff)
  finished.filter(block => block.purchase.bought_on.day_number() >= cutoff)
}

pub spec fn is_oldest_first(blocks: [Block]) -> Bool {
  every j in 0..blocks.size {
    every i in 0..j { blocks[i].purchase.bought_on <= blocks[j].purchase.bought_on }
  }
}

// A finished block is either recent or past. The previous ones are the latest of the past.
internal data Groups { recent: List<Block> = [], previous: List<Block> = [] }

internal fn Groups.of(blocks: [Block], count: Window) -> Groups {
  proved require is_oldest_first(blocks)
  claim evidence_of(result.recent) == recent_among(evidence_of(blocks), count)
  claim evidence_of(result.previous) == previous_among(evidence_of(blocks), count)
  claim result.recent.is_empty() == evidence_of(blocks).all(one => not one.is_finished)

  judged = recent(blocks, count)
  proof evidence_of_recent(blocks, count)
  since = (judged.first() else return Groups {}).purchase.bought_on
  past = blocks.filter(block => block.stage() == :finished and block.purchase.bought_on < since)
  previous = recent(past, count)
  proof splits_by_recency(blocks, count, since)
  proof evidence_of_recent(past, count)
  prove evidence_of(previous) == recent_among(evidence_of(past), count)
  Groups { recent: judged, previous }
}
