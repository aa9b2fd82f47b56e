part of recency

spec fn day_of(block: Block) -> time.DayNumber { block.purchase.bought_on.day_number() }

spec fn finished_days(blocks: [Block]) -> [time.DayNumber] {
  blocks.filter(block => block.stage() == :finished).map(block => day_of(block))
}

proof fn all_are_recent(blocks: [Block], count: Int) {
  require finished_days(blocks).size <= count
  claim every block in blocks {
    Evidence.of(block).is_recent(evidence_of(blocks), count) == (block.stage() == :finished)
  } by {
    recent_by_days(blocks, block, count)
  }
}

proof fn recent_from_cutoff(blocks: [Block], count: Int, days: [time.DayNumber], cutoff: Int) {
  require is_permutation(days, finished_days(blocks))
  require every j in 0..days.size {
    every i in 0..j { days[i] <= days[j] }
  }

  require 1 <= count <= days.size and cutoff == days[days.size - count]

  spec picked =
    blocks.filter(block => block.stage() == :finished).filter(block => day_of(block) >= cutoff)
  claim identical(
    picked,
    blocks.filter(block => Evidence.of(block).is_recent(evidence_of(blocks), count)),
  )
  claim picked.size >= count

  prove every block in blocks {
    Evidence.of(block).is_recent(evidence_of(blocks), count)
      == (block.stage() == :finished and day_of(block) >= cutoff)
  } by {
    recent_by_days(blocks, block, count)
    few_are_later(days, count, day_of(block))
    prove days.count(day => day > day_of(block))
      == finished_days(blocks).count(day => day > day_of(block))
  }

  filter_twice(
    blocks,
    block => block.stage() == :finished,
    block => day_of(block) >= cutoff,
    block => Evidence.of(block).is_recent(evidence_of(blocks), count),
  )
  prove days == days[..days.size - count] + days[days.size - count..]
  prove days[days.size - count..].count(day => day >= cutoff) == count
  prove finished_days(blocks).count(day => day >= cutoff) >= count
}

// Being recent is a matter of how many of the finished blocks' days are later.
proof fn recent_by_days(blocks: [Block], block: Block, count: Int) {
  claim Evidence.of(block).is_recent(evidence_of(blocks), count)
    == (block.stage() == :finished
      and finished_days(blocks).count(day => day > day_of(block)) < count)

  later_by_days(blocks, block)
}

proof fn later_by_days(blocks: [Block], block: Block) {
  claim evidence_of(blocks)
      .count(other => other.is_finished and other.purchase.bought_on > block.purchase.bought_on)
    == finished_days(blocks).count(day => day > day_of(block))

  if blocks.last() is some(last) {
    time.epoch_day_is_monotonic(block.purchase.bought_on, last.purchase.bought_on)
    later_by_days(blocks[..blocks.size - 1], block)
  }
}

proof fn few_are_later(days: [time.DayNumber], count: Int, day: Int) {
  require 1 <= count <= days.size
  require every j in 0..days.size {
    every i in 0..j { days[i] <= days[j] }
  }

  claim (days.count(other => other > day) < count) == (day >= days[days.size - count])
}

proof fn filter_twice<T: Exact>(
  items: [T],
  first: fn(T) -> Bool,
  second: fn(T) -> Bool,
  both: fn(T) -> Bool,
) {
  require every item in items { both(item) == (first(item) and second(item)) }
  claim identical(items.filter(first).filter(second), items.filter(both))
}

// The finished blocks from before the oldest recent one are just those that aren't recent.
proof fn splits_by_recency(blocks: [Block], count: Int, since: time.Date) {
  spec all = evidence_of(blocks)
  spec judged = blocks.filter(block => Evidence.of(block).is_recent(all, count))

  require is_oldest_first(blocks) and judged.size > 0 and since == judged[0].purchase.bought_on

  claim evidence_of(
    blocks.filter(block => block.stage() == :finished and block.purchase.bought_on < since)
  ) == past_among(all, count)

  prove every block in judged { since <= block.purchase.bought_on }
  prove every one in all {
    one.is_recent(all, count) == (one.is_finished and since <= one.purchase.bought_on)
  }

  evidence_of_some(
    blocks,
    block => block.stage() == :finished and block.purchase.bought_on < since,
    one => one.is_finished and not one.is_recent(all, count),
  )
}

pub proof fn older_are_past(older: [Evidence], newer: [Evidence], count: Int) {
  require are_all_before(older, newer) and newer.count(one => one.is_finished) >= count
  claim recent_among(older + newer, count) == recent_among(newer, count)
  claim past_among(older + newer, count)
    == older.filter(one => one.is_finished) + past_among(newer, count)

  // No older block is recent, and none of them affects whether a newer one is.
  all = older + newer
  prove every one in older { not one.is_recent(all, count) }
  filter_same(newer, one => one.is_recent(all, count), one => one.is_recent(newer, count))
}
