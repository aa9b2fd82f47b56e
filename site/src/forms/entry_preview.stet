// What an entry will do, shown while it's being typed.
import ../parts/tally_views { TallyBar }
import ../rules/block { Block }
import ../rules/entry { Work }
import ../story
import ../words

// Few blocks leave more than this percentage as trim.
const most_usual_trim = 35

// `block` already has the entry, here and below.
pub view Preview(block: Block, work: Work) {
  is_sale = work is :slabs_sold(_) | :piece_sold(_)
  trim_percent = block.unmeasured() * 100 / block.purchase.size.volume()

  <div class="preview">
    if not is_sale { <TallyBar tally={block.tally()}/> }
    <p>{outcome(block, work)}</p>
  </div>
  if work is :finished(_) and trim_percent > most_usual_trim {
    <p class="alert warning">
      "That's a lot of the block, and it counts against the quarry. If any of it can still be used, saw it or set it aside first."
    </p>
  }
}

fn outcome(block: Block, work: Work) -> Text {
  match work {
    :sawn(sawing) => {
      slurry = words.volume(sawing.slurry())
      "This takes {words.volume(sawing.stone())}, of which the blade gets {slurry}. {remainder(block, sawing.piece)}"
    }
    :set_aside(_) | :discarded(_) =>
      "This takes {words.volume(work.measured())}. {remainder(block, none)}"
    :finished(_) => "The last {words.volume(block.unmeasured())} will count as waste."
    :slabs_sold(sale) => {
      area = sale.count * block.batch(sale.batch).cut.area()
      "That's {words.area(area)} for {words.rupees(block.takings_from(work))}."
    }
    :piece_sold(_) => "The piece leaves the yard, and still counts as stone that the block gave."
    :piece_scrapped(_) => "What's left of the piece will count as waste."
    :slabs_broke(breakage) => {
      stone = words.volume(breakage.count * block.batch(breakage.batch).cut.slab_volume())
      match breakage.fault {
        :hidden_crack => "{stone} goes to flaws, and counts against the quarry."
        :handling => "{stone} is lost in the yard, and doesn't count against the quarry."
      }
    }
    :cut_down(cutting) => {
      area = words.area(cutting.made() * cutting.length * cutting.width)
      effect = match cutting.pile {
        :good => "The offcuts are lost in the yard."
        :rejects => "What's saved now counts as sound stone, and not as flaws."
        :broken => "What's saved is no longer lost in the yard."
      }

      "That makes {story.slabs(:good, cutting.made())}, covering {area}. {effect}"
    }
  }
}

fn remainder(block: Block, piece: Int?) -> Text {
  if piece is some(id) {
    return "{words.volume(block.piece(id).left)} of the piece is left."
  }

  if block.stage() == :finished { return "The block is then finished." }
  "{words.volume(block.ledger.uncut)} stays uncut."
}
