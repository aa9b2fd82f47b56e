// Puts a block's log into words.
import ./rules/block { Block }
import ./rules/entry { Cause, Work }
import ./words

pub data Line { title: Text, detail: Text }

table reason(cause: Cause) -> Str {
  :shape => "awkward shape"
  :flaws => "flaws"
}

pub fn line(block: Block, work: Work) -> Line {
  match work {
    :sawn(sawing) => {
      source = if sawing.piece is none { "" } else { " from a piece" }
      rejects = if sawing.cracked == 0 {
        ""
      } else {
        " and {sawing.cracked.with_noun("reject", "rejects")}"
      }

      Line {
        title: "Sawed {sawing.good.with_noun("good slab", "good slabs")}{rejects}{source}",
        detail: "{words.slab(sawing.cut)}, with a {words.millimetres(sawing.cut.kerf)} cut · {words.volume(sawing.stone())}",
      }
    }
    :set_aside(size) => Line {
      title: "Set aside a piece",
      detail: "{words.size(size)} · {words.volume(size.volume())}",
    }
    :discarded(lump) => Line {
      title: "Threw out stone for {reason(lump.cause)}",
      detail: "{words.size(lump.size)} · {words.volume(lump.size.volume())}",
    }
    :finished(cause) => Line {
      title: "Finished the block",
      detail: "The last {words.volume(block.unmeasured())} was lost to {reason(cause)}",
    }
    :slabs_sold(sale) => Line {
      title: "Sold {sale.count.with_noun("slab", "slabs")} for {words.rupees(block.takings_from(work))}",
      detail: "{words.slab(block.batch(sale.batch).sawing.cut)}, at {words.rupees_and_paise(sale.rate)} a sq ft",
    }
    :piece_sold(sale) => Line {
      title: "Sold a piece for {words.rupees(sale.amount)}",
      detail: words.size(block.piece(sale.piece).size),
    }
    :piece_scrapped(scrapping) => Line {
      title: "Scrapped a piece for {reason(scrapping.cause)}",
      detail: words.size(block.piece(scrapping.piece).size),
    }
  }
}
