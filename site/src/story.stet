// Puts a block's log into words.
import locale
import ./rules/basis { Upset }
import ./rules/block { Block, Change, Conflict }
import ./rules/entry { Cause, Pile, Work }
import ./rules/ledger { Piece, Refusal }
import ./rules/stock { Goods }
import ./words

pub data Line { title: Text, detail: Text }

table reason(cause: Cause) -> Str {
  :shape => "awkward shape"
  :flaws => "flaws"
}

pub fn slabs(pile: Pile, count: Int) -> Text {
  match pile {
    :good => count.with_noun("good slab", "good slabs")
    :rejects => count.with_noun("reject", "rejects")
    :broken => count.with_noun("broken slab", "broken slabs")
  }
}

pub fn line(block: Block, work: Work) -> Line {
  match work {
    :sawn(sawing) => {
      source = if sawing.piece is none { "" } else { " from a piece" }
      rejects = if sawing.cracked == 0 {
        ""
      } else {
        " and {sawing.cracked.with_noun("reject", "rejects")}"
      }

      Line {
        title: "Sawed {sawing.good.with_noun("good slab", "good slabs")}{rejects}{source}",
        detail: "{words.slab(sawing.cut)}, with a {words.millimetres(sawing.cut.kerf)} cut · {words.volume(sawing.stone())}",
      }
    }
    :set_aside(size) => Line {
      title: "Set aside a piece",
      detail: "{words.size(size)} · {words.volume(size.volume())}",
    }
    :discarded(lump) => Line {
      title: "Threw out stone for {reason(lump.cause)}",
      detail: "{words.size(lump.size)} · {words.volume(lump.size.volume())}",
    }
    :finished(cause) => Line {
      title: "Finished the block",
      detail: "The last {words.volume(block.unmeasured())} was lost to {reason(cause)}",
    }
    :slabs_sold(sale) => Line {
      title: "Sold {sale.count.with_noun("slab", "slabs")} for {words.rupees(block.takings_from(work))}",
      detail: "{words.slab(block.batch(sale.batch).cut)}, at {words.rupees_and_paise(sale.rate)} a sq ft",
    }
    :piece_sold(sale) => Line {
      title: "Sold a piece for {words.rupees(sale.amount)}",
      detail: remains(block.piece(sale.piece)),
    }
    :piece_scrapped(scrapping) => Line {
      title: "Scrapped a piece for {reason(scrapping.cause)}",
      detail: remains(block.piece(scrapping.piece)),
    }
    :slabs_broke(breakage) => {
      (count, cut) = (breakage.count.with_noun("slab", "slabs"), block.batch(breakage.batch).cut)
      Line {
        title: match breakage.fault {
          :hidden_crack => "Found a hidden crack in {count}"
          :handling => "Broke {count} in handling"
        },
        detail: "{words.slab(cut)} · {words.volume(breakage.count * cut.slab_volume())}",
      }
    }
    :cut_down(cutting) => {
      from = block.batch(cutting.batch).cut
      Line {
        title: "Cut down {slabs(cutting.pile, cutting.count)} into {cutting.made().with_noun("slab", "slabs")}",
        detail: "{words.slab(cutting.new_cut(from))}, from {from.length} × {from.width} cm",
      }
    }
  }
}

pub fn goods(held: Goods) -> Line {
  match held {
    :slabs(batch) => Line {
      title: batch.in_stock.with_noun("slab", "slabs"),
      detail: words.slab(batch.cut),
    }
    :piece(piece) => Line {
      title: if piece.is_whole() { "A piece" } else { "Part of a piece" },
      detail: remains(piece),
    }
  }
}

fn remains(piece: Piece) -> Text {
  if piece.is_whole() { return words.size(piece.size) }
  "{words.volume(piece.unsawn())} left of {words.size(piece.size)}"
}

// Which slabs a breakage or a cutting takes. It's none for other work, or if their batch has gone.
pub fn slabs_taken(block: Block, work: Work) -> Text? {
  pile: Pile = match work {
    :slabs_broke(_) => :good
    :cut_down(cutting) => cutting.pile
    else => return none
  }

  batch = try block.ledger.batches.get(try work.batch())
  "The batch has {slabs(pile, batch.count(pile))} of {words.slab(batch.cut)} left."
}

pub table heading(work: Work) -> Str {
  :sawn(_)           => "Log sawing"
  :set_aside(_)      => "Set aside a piece"
  :discarded(_)      => "Throw out waste"
  :finished(_)       => "Finish the block"
  :slabs_sold(_)     => "Sell slabs"
  :piece_sold(_)     => "Sell a piece"
  :piece_scrapped(_) => "Scrap a piece"
  :slabs_broke(_)    => "Slabs broke"
  :cut_down(_)       => "Cut down"
}

pub table changed(upset: Upset) -> Str {
  :entry_changed => "that entry"
  :piece_changed => "how much of that piece is left"
}

// Why `change` can't be made to `block`. It names the entry at fault, if that's another one.
pub fn explain(block: Block, change: Change, conflict: Conflict) -> Text {
  is_own_fault = match change {
    :log(_, _) => true
    :correct(entry) => entry.id == conflict.entry.id
    :strike(_) | :correct_purchase(_) => false
  }

  if is_own_fault { return refusal_text(conflict.refusal) }
  other = line(block, conflict.entry.work).title
  "That would break “{other}” on {locale.date(conflict.entry.day)}. {refusal_text(conflict.refusal)}"
}

fn refusal_text(refusal: Refusal) -> Text {
  match refusal {
    :no_slabs => "There has to be at least one slab."
    :too_large => "It's longer or wider than the stone that it comes from."
    :too_little_stone(needed, left) =>
      "It needs {words.volume(needed)} of stone, and only {words.volume(left)} is left."
    :already_finished => "The block has no uncut stone left."
    :too_few_slabs(in_stock) =>
      "The batch has only {in_stock.with_noun("slab", "slabs")} left to sell."
    :too_few_rejects(left) => "The batch has only {slabs(:rejects, left)} left to cut down."
    :too_few_broken(left) => "The batch has only {slabs(:broken, left)} left to cut down."
    :not_smaller => "The new slabs have to be smaller than the old one."
    :does_not_fit(0) => "That size doesn't fit in the old slab, either way round."
    :does_not_fit(most) =>
      "The old slab has room for only {most} of that size, in rows and columns."
    :not_in_stock => "The stone that it needs isn't in stock."
    :too_early(earliest) => "The yard didn't have that stone until {locale.date(earliest)}."
    :id_taken => "It's already in the log."
  }
}
