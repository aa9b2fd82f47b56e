part of block

proof fn ledger_follows_log(purchase: Purchase, log: [Entry], ledger: Ledger) {
  require identical(ledger_for(purchase, log), some(ledger))
  claim has_stone_of(ledger, purchase, log)
  claim has_stock_of(ledger, log)

  earlier = log[..max(0, log.size - 1)]
  if log.last() is some(last) and ledger_for(purchase, earlier) is some(before) {
    ledger_follows_log(purchase, earlier, before)
    posting_follows_stone(purchase, earlier, before, last, ledger)
    posting_follows_stock(earlier, before, last, ledger)
  }
}

pub proof fn knows_its_cuts(purchase: Purchase, log: [Entry], ledger: Ledger, work: Work) {
  require identical(ledger_for(purchase, log), some(ledger))
  claim ledger.cut_for(work) == logged.cut_for(log, work)

  ledger_follows_log(purchase, log, ledger)
}

proof fn posting_follows_stone(
  purchase: Purchase,
  log: [Entry],
  before: Ledger,
  entry: Entry,
  after: Ledger,
) {
  require has_stone_of(before, purchase, log)
  require before.cut_for(entry.work) == logged.cut_for(log, entry.work)
  require before.allows(entry) and is_posted(before, entry, after)
  claim has_stone_of(after, purchase, log + [entry])

  whole = purchase.size.volume()
  next = log + [entry]
  prove next[..next.size - 1] == log
  prove after.uncut == logged.uncut(whole, next)
  prove after.sound_stone() == logged.sound_stone(next)
  prove after.cracked_stone() == logged.cracked_stone(next)
  prove after.slabs() == logged.slabs(next)
  prove after.slurry() == logged.slurry(next)
  prove after.lost() == logged.shifted(next).lost
  prove after.misshapen == logged.thrown_away(whole, next, :shape)
  prove after.flawed == logged.thrown_away(whole, next, :flaws)
  prove every id: Int { after.left_in(id) == logged.left_in(next, id) }
}

proof fn posting_follows_stock(log: [Entry], before: Ledger, entry: Entry, after: Ledger) {
  require has_stock_of(before, log)
  require before.allows(entry) and is_posted(before, entry, after)
  claim has_stock_of(after, log + [entry])

  next = log + [entry]
  prove every e in next {
    if e.work is :sawn(_) | :cut_down(_) { after.batches.has(e.id) }
  }

  prove every e in next {
    if e.work is :set_aside(_) { after.pieces.has(e.id) }
  }

  prove every id: Int { after.batches.get(id)?.day == logged.made_on(next, id) }
  prove every id: Int { after.batches.get(id)?.cut == logged.cut_of(next, id) }

  prove every id, piece in after.pieces {
    next.has(Entry { id, day: piece.day, work: :set_aside(piece.size) })
  }

  prove every id: Int {
    every place: Place {
      count_in(after.batches.get(id), place) == logged.slabs_in(next, id, place)
    }
  }

  prove every id: Int {
    (after.pieces.get(id)?.is_sold else false) == logged.is_sold(next, id)
  }
}
