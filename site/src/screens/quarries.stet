// The first screen, which says whose stone is really cheapest.
import ../forms/purchase_form { AddBlockButton }
import ../headline
import ../parts/crossover { Crossover }
import ../parts/quality_chart { QualityChart }
import ../parts/quarry_card { QuarryCard }
import ../parts/stone { Stone }
import ../parts/tally_views { Legend, TallyBar }
import ../rules/ranking { most_wasteful }
import ../rules/tally { Tally }
import ../rules/terms { Terms }
import ../state/book
import ../state/lookup
import ../state/sample_yard
import ../words
import ./layout { Layout }

view Quarries() at "/" in Layout {
  <title>"Yield Book"</title>
  if lookup.quarries.is_empty() { <Welcome/> } else { <Comparison/> }
}

view Comparison() {
  live offers = lookup.quarries.filter_map(quarry => quarry.offer())
  live news = headline.write(@offers, book.yard_terms.standard)
  live worst = most_wasteful(lookup.quarries)
  live group = book.yard_terms.recent_blocks.with_noun("finished block", "finished blocks")

  <div class="lead">
    <div class="stack">
      <h1>{@news.title}</h1>
      <p>{@news.detail}</p>
      <div class="row"><AddBlockButton/></div>
    </div>
    if @offers.size > 1 { <Crossover offers={@offers}/> }
  </div>
  <section>
    <hgroup>
      <h2>"Quarry by quarry"</h2>
      <p>
        "Each is judged on its last {@group}, sawn again on paper into slabs of {words.slab(book.yard_terms.standard)}. So the blade's loss from cutting thinner never counts against a quarry. Pieces that are big enough are priced as those slabs too."
      </p>
      <p class="trend-note">
        "A trend compares the sound stone in those blocks with that in the {@group} bought just before them, or as many as there are. Blocks that were bought on the same day stay together."
      </p>
      <Rates yard={book.yard_terms}/>
    </hgroup>
    <div class="cards">
      for i, quarry in lookup.quarries {
        <QuarryCard quarry={quarry} is_most_wasteful={@worst == i}/>
      }
    </div>
  </section>
  <QualityChart quarries={lookup.quarries}/>
  <OpenBlocks/>
}

view Rates(yard: Terms) {
  figures = "slabs sell at {words.rate(yard.selling_rate)} a sq ft, sawing costs {words.rate(yard.sawing_rate)} a sq ft, and the margin is {yard.margin}%"

  <p class="rates">
    if yard.has_starting_rates() {
      "The prices use "<strong>"starting guesses"</strong>": {figures}. "
      <a href="/settings">"Put your own in Settings"</a>"."
    } else {
      "The prices use "<a href="/settings">"your rates and margin"</a>": {figures}."
    }
  </p>
}

// The foreman's way back to the blocks that still need logging.
view OpenBlocks() {
  live open = book.blocks
    .filter(block => block.stage() != :finished)
    .sorted_by(block => block.purchase.bought_on)

  if @open.is_empty() { return }
  <section>
    <h2>"Still to finish"</h2>
    <div class="cards">
      for block in @open key block.id {
        <a class="card stack open" href="/blocks/{block.id}">
          <span><strong>{block.purchase.mark}</strong>" · {block.purchase.quarry}"</span>
          <TallyBar tally={block.tally()}/>
          <small class="muted">"{words.volume(block.ledger.uncut)} uncut"</small>
        </a>
      }
    </div>
  </section>
}

view Welcome() {
  <div class="lead">
    <div class="stack">
      <h1>"Which quarry's stone is really cheapest?"</h1>
      <p>
        "You buy by the tonne, and find the cracks on the saw. Log each block and what's cut from it, and this book shows what a usable slab costs from each quarry, and the most to pay for the next load."
      </p>
      <div class="row">
        <AddBlockButton/>
        <button on.click={sample_yard.show()}>"Explore a sample yard"</button>
      </div>
    </div>
    <div class="stack">
      <Stone
        tally={Tally { slabs: 41, pieces: 7, blade: 10, shape: 12, flaws: 9, lost: 3, uncut: 18 }}
      />
      <Legend/>
    </div>
  </div>
  <div class="columns">
    <section>
      <h2>"1. Add each block"</h2>
      <p class="muted">"Note its quarry, price, weight and size as it comes off the truck."</p>
    </section>
    <section>
      <h2>"2. Log the sawing"</h2>
      <p class="muted">
        "Count good slabs and rejects as they're cut. The book works out what the blade took."
      </p>
    </section>
    <section>
      <h2>"3. Finish it"</h2>
      <p class="muted">
        "Once only trim is left, finish the block, and it counts toward its quarry's price."
      </p>
    </section>
  </div>
}
