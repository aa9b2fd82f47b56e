// Ranks the quarries twice, by the tonne and by the slab, and joins each one's two places.
import ../rules/quarry { Offer }
import ../state/book
import ../words
import ./quarry_name { QuarryName, color_of }

// `offers` has the cheapest slab first.
pub view Crossover(offers: List<Offer>) {
  by_price = offers.sorted_by(offer => offer.price.units)

  <figure class="crossover card">
    <h2>"What a tonne costs"</h2>
    <ol class="by-tonne">
      for offer in by_price {
        <li><QuarryName name={offer.name}/><b>{words.rupees(offer.price)}</b></li>
      }
    </ol>
    <svg viewBox="0 0 10 {offers.size * 2}" preserveAspectRatio="none" aria-hidden="true">
      for place, offer in by_price {
        from = place * 2 + 1
        to = (offers.find(offer) else continue) * 2 + 1
        <path data-color={color_of(offer.name)} d="M0 {from}C5 {from} 5 {to} 10 {to}"/>
      }
    </svg>
    <h2>"What a slab costs"</h2>
    <ol class="by-slab">
      for offer in offers {
        <li>
          <QuarryName name={offer.name}/>
          <b>{words.slab_cost(offer.cost, book.yard_terms.standard)}</b>
        </li>
      }
    </ol>
  </figure>
}
