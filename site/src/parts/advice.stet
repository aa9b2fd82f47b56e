import ../rules/load { Advice, Forecast, Load }
import ../rules/measures { Rupees }
import ../rules/outlook { Verdict }
import ../rules/quarry { Quarry }
import ../rules/terms { Terms }
import ../state/book
import ../state/lookup
import ../words { whole_rupees }

pub view AdviceSheet(quarry: Quarry, offer: Load, yard: Terms) {
  advice = load.advise(quarry, offer, yard) else return

  <div class="advice stack">
    <h2>{words.ceiling(advice.ceiling)}</h2>
    <p
      role="status"
      class="alert"
      class.success={advice.verdict == :worth_buying}
      class.warning={advice.verdict == :thin_margin}
      class.danger={advice.verdict == :loses_money}
    >
      "At {whole_rupees(offer.price)}, {outcome(advice.verdict, yard.margin)}"
    </p>
    <Gauge advice={advice} price={offer.price}/>
    <div class="columns">
      <div>
        <h3>"Other prices to know"</h3>
        <dl class="sum prices">
          <div><dt>"To just break even"</dt><dd>{price_text(advice.break_even)}</dd></div>
          <div>
            <dt>"To keep your margin on its worst recent block"</dt>
            <dd>{price_text(advice.cautious)}</dd>
          </div>
          <RivalPrice quarry={quarry} freight={offer.freight}/>
        </dl>
      </div>
      <ForecastSum forecast={advice.forecast}/>
    </div>
  </div>
}

fn price_text(price: i128?) -> Text { whole_rupees(price else return "No price") }

fn outcome(verdict: Verdict, margin: Int) -> Text {
  match verdict {
    :worth_buying => "this load is worth buying. It keeps your {margin}% margin."
    :thin_margin => "this load covers its costs, but misses your {margin}% margin."
    :loses_money => "this load loses money."
  }
}

// Prices run from nothing to a little past both the asking price and the break-even one.
view Gauge(advice: Advice, price: Int) {
  (ceiling, limit) = (advice.ceiling else 0, advice.break_even else 0)
  percent_a_rupee = 80.0 / F64(max(1, max(limit, price)))

  <div class="gauge" aria-hidden="true">
    <b style.left="{F64(price) * percent_a_rupee}%">{whole_rupees(price)}</b>
    <span class="keeps" style.width="{F64(ceiling) * percent_a_rupee}%">"Keeps your margin"</span>
    <span class="thin" style.width="{F64(limit - ceiling) * percent_a_rupee}%">"Thin"</span>
    <span class="loses">"Loss"</span>
  </div>
}

// The rival is the cheapest of the other quarries.
view RivalPrice(quarry: Quarry, freight: Rupees) {
  others = lookup.quarries.filter(other => other.name != quarry.name)
  rival = others.filter_map(other => other.offer()).first() else return
  outlook = (quarry.assessment else return).lot.outlook(book.yard_terms)

  <div>
    <dt>"To match the cost of {rival.name}'s slabs"</dt>
    <dd>{price_text(outlook.price_to_match(rival.cost, freight))}</dd>
  </div>
}

view ForecastSum(forecast: Forecast) {
  <div>
    <h3>"What the load should bring"</h3>
    <dl class="sum forecast">
      <div>
        <dt>"About {forecast.slabs.with_noun("standard slab", "standard slabs")}"</dt>
        <dd>{whole_rupees(forecast.sales)}</dd>
      </div>
      <div><dt>"Reusable pieces"</dt><dd>{whole_rupees(forecast.pieces)}</dd></div>
      <div><dt>"Stone"</dt><dd>{whole_rupees(-forecast.stone)}</dd></div>
      <div><dt>"Freight"</dt><dd>{whole_rupees(-forecast.freight)}</dd></div>
      <div><dt>"Sawing, with the rejects"</dt><dd>{whole_rupees(-forecast.sawing)}</dd></div>
      <div class="total">
        <dt>{forecast.balance().label}</dt>
        <dd>{whole_rupees(forecast.profit())}</dd>
      </div>
    </dl>
    <small class="muted">
      "Pieces that are big enough count among the slabs, if any of the stone has been sawn."
    </small>
  </div>
}
