// What an entry will do, shown while it's being typed.
import ../parts/tally_views { TallyBar }
import ../rules/block { Block }
import ../rules/entry { Work }
import ../words

// Few blocks leave more than this percentage as trim.
const most_usual_trim = 35

// `block` already has the entry.
pub view Preview(block: Block, work: Work) {
  left = if block.stage() == :finished {
    "The block is then finished."
  } else {
    "{words.volume(block.ledger.uncut)} stays uncut."
  }

  <div class="preview">
    <TallyBar tally={block.tally()}/>
    match work {
      :sawn(sawing) => {
        slurry = (sawing.good + sawing.cracked) * sawing.cut.slurry_volume()
        <p>
          "This takes {words.volume(sawing.stone())}, of which the blade gets {words.volume(slurry)}. {left}"
        </p>
      }
      :finished(_) => <p>"The last {words.volume(block.unmeasured())} will count as waste."</p>
      else => <p>"This takes {words.volume(work.measured())}. {left}"</p>
    }
  </div>
  if work is :finished(_)
      and block.unmeasured() * 100 > block.purchase.size.volume() * most_usual_trim {
    <p class="alert warning">
      "That's a lot of the block, and it counts against the quarry. If any of it can still be used, saw it or set it aside first."
    </p>
  }
}
