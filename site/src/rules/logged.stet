// What a log says, read from its entries alone, with no ledger. It's only for claims, which hold a
// block's tally and stock to it. `whole` is the volume of the block.
import time { Date }
import ./entry { Cause, Entry, Place, Sawing, Shift, Work }
import ./measures { Cut }

spec fn sawn(log: [Entry], amount: fn(Sawing) -> Int) -> Int {
  log.sum(entry => if entry.work is :sawn(sawing) { amount(sawing) } else { 0 })
}

// The size of the slabs that some work would take, if it came next.
pub spec fn cut_for(log: [Entry], work: Work) -> Cut? { cut_of(log, try work.batch()) }

pub spec fn shifted(log: [Entry]) -> Shift {
  last = log.last() else return Shift {}
  earlier = log[..log.size - 1]
  (sum, more) = (shifted(earlier), last.work.shift(cut_for(earlier, last.work)))
  Shift {
    flaws: sum.flaws + more.flaws,
    cracked: sum.cracked + more.cracked,
    lost: sum.lost + more.lost,
  }
}

pub spec fn sound_stone(log: [Entry]) -> Int {
  sawn(log, sawing => sawing.sound_stone()) - shifted(log).cracked
}

pub spec fn cracked_stone(log: [Entry]) -> Int {
  sawn(log, sawing => sawing.cracked_stone()) + shifted(log).cracked
}

pub spec fn slabs(log: [Entry]) -> Int {
  sawn(log, sawing => sawing.good * sawing.cut.slab_volume())
    - shifted(log).flaws
    - shifted(log).lost
}

pub spec fn rejects(log: [Entry]) -> Int {
  sawn(log, sawing => sawing.cracked * sawing.cut.slab_volume()) + shifted(log).flaws
}

pub spec fn slurry(log: [Entry]) -> Int { sawn(log, sawing => sawing.slurry()) }

pub spec fn uncut(whole: Int, log: [Entry]) -> Int {
  if log.any(entry => entry.work is :finished(_)) { return 0 }
  whole - log.sum(entry => entry.work.measured())
}

// What's left of one piece, whether or not it has been sold.
pub spec fn left_in(log: [Entry], piece: Int) -> Int {
  last = log.last() else return 0
  left = left_in(log[..log.size - 1], piece)
  match last.work {
    :set_aside(size) if last.id == piece => size.volume()
    :sawn(sawing) if sawing.piece == piece => left - sawing.stone()
    :piece_scrapped(scrapping) if scrapping.piece == piece => 0
    else => left
  }
}

// The stone that was thrown away whole, for one cause.
pub spec fn thrown_away(whole: Int, log: [Entry], cause: Cause) -> Int {
  last = log.last() else return 0
  earlier = log[..log.size - 1]
  thrown_away(whole, earlier, cause) + match last.work {
    :discarded(lump) if lump.cause == cause => lump.size.volume()
    :finished(given) if given == cause => uncut(whole, earlier)
    :piece_scrapped(scrapping) if scrapping.cause == cause => left_in(earlier, scrapping.piece)
    else => 0
  }
}

// These two are none if no entry made such a batch.
pub spec fn made_on(log: [Entry], batch: Int) -> Date? {
  last = try log.last()
  if last.id == batch and last.work is :sawn(_) | :cut_down(_) { return last.day }
  made_on(log[..log.size - 1], batch)
}

pub spec fn cut_of(log: [Entry], batch: Int) -> Cut? {
  last = try log.last()
  earlier = log[..log.size - 1]
  match last.work {
    :sawn(sawing) if last.id == batch => sawing.cut
    :cut_down(cutting) if last.id == batch => cutting.new_cut(try cut_of(earlier, cutting.batch))
    else => cut_of(earlier, batch)
  }
}

pub spec fn slabs_in(log: [Entry], batch: Int, place: Place) -> Int {
  log.sum(entry => entry.moves(batch, place))
}

pub spec fn is_sold(log: [Entry], piece: Int) -> Bool {
  log.any(entry => entry.work is :piece_sold(sale) and sale.piece == piece)
}
