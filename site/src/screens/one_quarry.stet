// One quarry: what its recent stone gave, how that has changed, and its blocks.
import ../forms/rename_form { RenameButton }
import ../parts/block_table { BlockTable }
import ../parts/quality_chart { QualityChart }
import ../parts/quarry_card { Trend }
import ../parts/quarry_name { QuarryName }
import ../parts/tally_views { TallySheet }
import ../rules/assessment { Assessment }
import ../rules/block { Block }
import ../rules/outlook { Outlook }
import ../rules/recency { recent }
import ../sample
import ../state/book
import ../state/lookup
import ../words
import ./layout { Layout }

// The name is in the query, since a path can't hold every name.
view QuarryScreen(name: Text = "") at "/quarry" in Layout {
  <title>"{name} · Yield Book"</title>
  if lookup.find_quarry(name) is some(quarry) {
    <header>
      <hgroup>
        <h1><QuarryName name={quarry.name}/>" " <Trend change={quarry.assessment?.change}/></h1>
        <p>
          "{quarry.blocks.size.with_noun("block", "blocks")} bought, weighing {words.tonnes(quarry.blocks.sum(block => block.purchase.weight))}"
        </p>
      </hgroup>
      <RenameButton key={quarry.name} quarry={quarry}/>
    </header>
    if quarry.blocks.all(sample.is_sample) {
      <p class="muted">
        "A sample quarry can't be renamed, since it will be erased when you start your own book."
      </p>
    }
    if quarry.assessment is some(found) { <RecentStone blocks={quarry.blocks} found={found}/> }
    <QualityChart quarries={[quarry]}/>
    <section>
      <h2>"Blocks"</h2>
      <BlockTable blocks={quarry.blocks}/>
    </section>
  } else {
    <div class="empty">
      <h1>"No block is from this quarry"</h1>
      <a href="/">"See all the quarries"</a>
    </div>
  }
}

view RecentStone(blocks: List<Block>, found: Assessment) {
  standard = book.yard_terms.standard
  tallies = recent(blocks, book.yard_terms.recent_blocks).map(block => block.tally())
  (slurry, lost) = (tallies.sum(tally => tally.blade), tallies.sum(tally => tally.lost))

  // Big pieces count as slabs only in money, so this leaves them as they are.
  really_sawn = Outlook.of(found.lot.grain, found.lot.weight, book.yard_terms)

  <div class="card stack">
    <TallySheet
      tally={found.lot.grain.resawn(standard)}
      whole={found.lot.count.with_noun("recent block", "recent blocks")}
      is_quarry={true}
    />
    <p>
      <strong class="waste">{words.waste(found.waste)}</strong>
      ". That's what you paid for the blade, awkward shape and flaws shown here, with freight."
    </p>
    <p class="muted note">
      "This is the stone as if it had all been sawn to {words.millimetres(standard.thickness)}. As it was really sawn, the blade took {words.volume(slurry)}, and that's the yard's doing."
    </p>
    <p class="muted lost">
      "The yard lost {words.volume(lost)} of this stone after it was sawn. For the quarry, that's still good slab."
    </p>
  </div>
  <dl class="stats">
    <div>
      <dt>"Sound stone"</dt>
      <dd>"{found.quality}%"</dd>
      <dd>"Good slabs with their cuts, and pieces"</dd>
    </div>
    <div>
      <dt>"Slab from a tonne"</dt>
      <dd>{words.area(really_sawn.for_load(1).area)}</dd>
      <dd>"Usable, at the standard thickness, without pieces"</dd>
    </div>
    <div>
      <dt>"Cost of a standard slab"</dt>
      <dd>{words.slab_cost(found.cost, standard)}</dd>
      <dd>
        "With freight and sawing. Big pieces count as slabs, and the others' worth is taken off"
      </dd>
    </div>
    <div>
      <dt>"Price paid a tonne"</dt>
      <dd>{words.rupees(found.price_paid)}</dd>
      <dd class.danger={found.is_overpriced()}>{words.ceiling(found.ceiling)}</dd>
    </div>
  </dl>
}
