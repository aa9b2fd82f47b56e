import ../forms/terms_form { TermsForm }
import ../parts/safekeeping { Safekeeping }
import ./layout { Layout }

view Settings() at "/settings" in Layout {
  <title>"Settings · Yield Book"</title>
  <header>
    <hgroup>
      <h1>"Settings"</h1>
      <p>"The yard's own figures, which every price is worked out from."</p>
    </hgroup>
  </header>
  <div class="columns">
    <TermsForm/>
    <div class="stack">
      <Method/>
      <Safekeeping/>
    </div>
  </div>
}

view Method() {
  <h2>"How the book reckons"</h2>
  <dl class="method">
    <dt>"Every block adds up"</dt>
    <dd>
      "Its measured volume is all slabs, pieces, waste or uncut stone. The last is never waste until you finish the block."
    </dd>
    <dt>"The blade is the yard's loss"</dt>
    <dd>
      "Each slab, good or cracked, costs one cut across its face. Thinner slabs mean more cuts, so the book saws each finished block again on paper, into the standard slab, before it compares quarries."
    </dd>
    <dt>"Sound stone"</dt>
    <dd>
      "Quality is the share of the stone that gave good slabs, with their cuts, or remains as pieces, sold or not. A reject's cut is under Blade in a tally, but it isn't sound."
    </dd>
    <dt>"The cost of a usable slab"</dt>
    <dd>
      "That's the stone, its freight and its sawing, less the worth of the small pieces, shared among the good slabs."
    </dd>
    <dt>"Big pieces are priced as slabs"</dt>
    <dd>
      "A piece is big if the standard slab fits the size that it was set aside at, and what's left is at least one such slab with its cut. Sold or not, it's sawn on paper, pays for its sawing, and cracks in the same proportion as the stone really sawn from the blocks being priced. If none was, it keeps the rate for pieces. Everywhere but in money, it's still a piece."
    </dd>
    <dt>"The most to pay"</dt>
    <dd>
      "That's the highest price for a tonne that still leaves your margin, if the next load is like the quarry's recent blocks and its freight is like the last."
    </dd>
  </dl>
}
