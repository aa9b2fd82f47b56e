// Weighs a quarry's asking price against what its stone has been giving.
import ../book
import ../forms/common { Field }
import ../parts/advice { AdviceSheet }
import ../rules/load { Load, Tonnage }
import ../rules/measures { Price, Rate }
import ../rules/outlook { Quote }
import ../rules/quarry { Quarry }
import ../rules/terms { Terms }
import ../words
import ./layout { Layout }

// A full truck.
const usual_load: Tonnage = 25

view NextLoad(edit from: Text = "") at "/next-load" in Layout {
  live judged = book.quarries.filter(quarry => quarry.assessment is not none)
  live chosen = @judged.first_where(quarry => quarry.is_named(@from)) else @judged.first()

  <title>"Next load · Yield Book"</title>
  <header>
    <hgroup>
      <h1>"Next load"</h1>
      <p>"Try the quarry's asking price before you agree to it."</p>
    </hgroup>
  </header>
  if @chosen is some(quarry) {
    <Calculator key={quarry.name} quarry={quarry}>
      <Field label="Quarry">
        <select value={quarry.name} on.change={@from = value}>
          for other in @judged { <option value={other.name}>{other.name}</option> }
        </select>
      </Field>
    </Calculator>
  } else {
    <p class="empty">
      "A load is priced from the quarry's finished blocks, and there are none yet."
    </p>
  }
}

view Calculator(quarry: Quarry, children: view()) {
  var price: Quote? = Quote.of(quarry.blocks.last()?.purchase.price.to_int(:half_up) else 0)
  var weight: Tonnage? = usual_load
  var freight: Price? = Price.of(quarry.freight)
  var selling_rate: Rate? = book.yard_terms.selling_rate

  <div class="calculator">
    <form class="card" on.submit={}>
      children()
      <Field label="Asking price (₹/t)"><input inputmode="numeric" value={edit @price}/></Field>
      <div class="fields">
        <Field label="Load (t)"><input inputmode="numeric" value={edit @weight}/></Field>
        <Field label="Freight (₹/t)"><input inputmode="decimal" value={edit @freight}/></Field>
      </div>
      <Field label="Its slabs sell at (₹/sq ft)">
        <input inputmode="decimal" value={edit @selling_rate}/>
      </Field>
      <LatestSale quarry={quarry}/>
    </form>
    if (@price, @weight, @freight, @selling_rate)
        is (some(price), some(weight), some(freight), some(selling_rate)) {
      <AdviceSheet
        quarry={quarry}
        offer={Load { price, weight, freight }}
        yard={Terms { ..book.yard_terms, selling_rate }}
      />
    } else {
      <p class="empty">
        "Fill in all four figures, with the price in whole rupees and the load in whole tonnes."
      </p>
    }
  </div>
}

view LatestSale(quarry: Quarry) {
  thickness = book.yard_terms.standard.thickness
  rate = load.latest_rate(quarry.blocks, thickness) else return

  <small class="muted">
    "You last sold its {words.millimetres(thickness)} slabs at {words.rupees_and_paise(rate)} a sq ft."
  </small>
}
