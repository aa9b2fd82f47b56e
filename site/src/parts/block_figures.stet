import ../rules/block { Block }
import ../rules/lot { Outturn }
import ../rules/stock
import ../rules/waste { Bill }
import ../state/book
import ../words

pub view BlockFigures(block: Block) {
  bought = block.purchase
  output = stock.output([block])

  <dl class="stats">
    <div>
      <dt>"Cost, delivered"</dt>
      <dd>{words.rupees(bought.delivered_cost())}</dd>
      <dd>"{words.rupees(bought.price)} + {words.rupees(bought.freight)} freight a tonne"</dd>
    </div>
    <div>
      <dt>"Good slabs"</dt>
      <dd>"{output.good}"</dd>
      <dd>"{words.area(output.area)}, and {output.cracked.with_noun("reject", "rejects")}"</dd>
    </div>
    <div>
      <dt>"Sales so far"</dt>
      <dd>{words.rupees(output.takings)}</dd>
      <dd>"{output.unsold.with_noun("slab", "slabs")} still to sell"</dd>
    </div>
    <div>
      <dt>"Cost of a standard slab"</dt>
      if Outturn.of(block, book.yard_terms) is some(outturn) {
        <dd>{words.slab_cost(outturn.cost, book.yard_terms.standard)}</dd>
        <dd>"{outturn.quality}% sound stone"</dd>
      } else {
        <dd>"—"</dd>
        <dd>"Known once the block is finished"</dd>
      }
    </div>
    <PaidForWaste block={block}/>
  </dl>
}

view PaidForWaste(block: Block) {
  bill = Bill.of(block)

  <div class="waste">
    <dt>"Paid for waste"</dt>
    <dd>{words.whole_rupees(bill.rupees)}</dd>
    for charge in bill.charges {
      <dd class="charge" data-fate={charge.fate}>
        <span class="swatch"></span>"{charge.fate.label} "
        <span class="amount">{words.whole_rupees(charge.rupees)}</span>
      </dd>
    }
    if block.stage() != :finished { <dd>"So far. Uncut stone isn't waste"</dd> }
  </div>
}
