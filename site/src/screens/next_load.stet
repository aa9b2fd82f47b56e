// Weighs a quarry's asking price against what its stone has been giving.
import editing { Draft }
import ../forms/common { Field }
import ../parts/advice { AdviceSheet }
import ../rules/load { Load, Tonnage }
import ../rules/measures { Rate }
import ../rules/quarry { Quarry }
import ../rules/terms { Terms }
import ../state/book
import ../state/lookup
import ../words
import ./layout { Layout }

// A full truck.
const usual_load: Tonnage = 25

view NextLoad(edit from: Text = "") at "/next-load" in Layout {
  live judged = lookup.quarries.filter(quarry => quarry.assessment is not none)
  live chosen = @judged.first_where(quarry => quarry.is_named(@from)) else @judged.first()

  <title>"Next load · Yield Book"</title>
  <header>
    <hgroup>
      <h1>"Next load"</h1>
      <p>"Try the quarry's asking price before you agree to it."</p>
    </hgroup>
  </header>
  if @chosen is some(quarry) {
    <Calculator quarry={quarry}>
      <Field label="Quarry">
        <select value={quarry.name} on.change={@from = value}>
          for other in @judged { <option value={other.name}>{other.name}</option> }
        </select>
      </Field>
    </Calculator>
  } else {
    <p class="empty">
      "A load is priced from the quarry's finished blocks, and there are none yet."
    </p>
  }
}

data Figures { offer: Load, selling_rate: Rate }

fn usual_figures(quarry: Quarry, yard: Terms) -> Figures {
  newest = quarry.blocks.last() else panic("a quarry has a block")
  price = newest.purchase.price.to_int(:half_up)
  Figures {
    offer: Load { price, weight: usual_load, freight: quarry.freight },
    selling_rate: yard.selling_rate,
  }
}

view Calculator(quarry: Quarry, children: view()) {
  // As a draft, each figure follows the book until it's typed over.
  // allow(unchecked-edit): These figures are only tried out, and are never saved.
  var draft = Draft.of(usual_figures(quarry, book.yard_terms))

  <div class="calculator">
    <div class="card stack">
      // The form is drawn afresh for each quarry, so what chooses one would lose the focus in it.
      children()
      <form edits={edit @draft} key={quarry.name} on.submit={}>
        <Field label="Asking price (₹/t)">
          <input inputmode="numeric" value={edit @draft.offer.price}/>
        </Field>
        <div class="fields">
          <Field label="Load (t)">
            <input inputmode="numeric" value={edit @draft.offer.weight}/>
          </Field>
          <Field label="Freight (₹/t)">
            <input inputmode="decimal" value={edit @draft.offer.freight}/>
          </Field>
        </div>
        <Field label="Its slabs sell at (₹/sq ft)">
          <input inputmode="decimal" value={edit @draft.selling_rate}/>
        </Field>
        <LatestSale quarry={quarry}/>
      </form>
    </div>
    if @draft.value() is some(Figures { offer, selling_rate }) {
      <AdviceSheet quarry={quarry} offer={offer} yard={Terms { ..book.yard_terms, selling_rate }}/>
    } else {
      <p class="empty">
        "Fill in all four figures, with the price in whole rupees and the load in whole tonnes."
      </p>
    }
  </div>
}

view LatestSale(quarry: Quarry) {
  thickness = book.yard_terms.standard.thickness
  rate = load.latest_rate(quarry.blocks, thickness) else return

  <small class="muted">
    "You last sold its {words.millimetres(thickness)} slabs at {words.rupees_and_paise(rate)} a sq ft."
  </small>
}
