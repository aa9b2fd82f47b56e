// The details of a block as it was bought.
import calls
import editing { Draft }
import form_state
import router
import text_search
import unicode
import widgets/combobox
import widgets/dialog
import ../rules/block { Block, Change, Purchase }
import ../rules/intake
import ../rules/measures { Tonnes }
import ../state/book
import ../state/calendar
import ../state/lookup
import ../state/purchases
import ../state/sample_yard
import ../story
import ../words
import ./common { Buttons, DayField, Field, SizeFields }

pub view AddBlockButton() {
  var is_open = false

  <button class="primary" on.click={@is_open = true}>"Add a block"</button>
  if @is_open { <PurchaseForm block={none} on.close={@is_open = false}/> }
}

fn suggest(edit draft: Draft<Purchase?>) {
  editing.enter(
    edit draft.mark,
    intake.next_mark(lookup.own_blocks.map(block => block.purchase.mark)),
  )
  draft.bought_on.set(calendar.today)
}

// Trims what was typed, and refuses a number that any block but the one with `own_id` has.
fn tidy(typed: Purchase, own_id: Str) -> Purchase {
  if lookup.is_mark_taken(typed.mark, own_id) {
    fail calls.invalid("Another block has this number.", field: "mark")
  }

  Purchase {
    ..typed,
    mark: unicode.trim(typed.mark),
    quarry: lookup.spelling_of(typed.quarry, own_id: own_id),
  }
}

fn add(typed: Purchase) { router.push("/blocks/{purchases.add(tidy(typed, ""))}") }

// It corrects `block`, or adds a new one if that's none.
pub view PurchaseForm(block: Block?, on.close) {
  var draft = Draft.of(block?.purchase).preset((edit new) => if block is none { suggest(edit new) })
  var suggested_freight = ""
  live title = if block is none { "Add a block" } else { "Correct this block" }
  live matches = lookup.own_quarries
    .map(quarry => quarry.name)
    .filter(name => text_search.contains(name, @draft.quarry.text()))

  // Freight mostly depends on the road, so it's usually what it was last time.
  fn enter_quarry(name: Str) {
    editing.enter(edit @draft.quarry, name)
    typed = @draft.freight.text()
    if not typed.is_empty() and typed != @suggested_freight { return }
    if lookup.find_own_quarry(name) is some(known) {
      @draft.freight.set(known.freight)
    } else {
      editing.enter(edit @draft.freight, "")
    }

    @suggested_freight = @draft.freight.text()
  }

  fn correct(known: Block, edited: calls.Edit<Purchase>) {
    change = Change.correct_purchase(tidy(form_state.typed(edited), known.id))
    book.change(known.id, change) catch conflict {
      fail calls.invalid(story.explain(known, change, conflict))
    }

    on.close()
  }

  <dialog.AlertDialog aria-label={@title} on.close={on.close()}>
    <form
      edits={edit @draft}
      key="purchase"
      on.submit={if block is some(known) { correct(known, form) } else { add(form) }}
    >
      <h2>{@title}</h2>
      if block is none and sample_yard.is_shown {
        <p class="alert warning">"Saving your own block clears the sample yard."</p>
      }
      <label>
        "Quarry"
        <combobox.Combobox
          text={@draft.quarry.text()}
          options={@matches}
          no_options="This will be a new quarry."
          form-part={edit @draft.quarry}
          on.input={enter_quarry(value)}
          on.pick={enter_quarry(value)}
        >
          view row(name) { {name} }
        </combobox.Combobox>
      </label>
      <div class="fields">
        <Field label="Block number"><input value={edit @draft.mark}/></Field>
        <DayField label="Bought on" day={edit @draft.bought_on}/>
      </div>
      <SizeFields size={edit @draft.size}/>
      <div class="fields three">
        <Field label="Weight (t)"><input inputmode="decimal" value={edit @draft.weight}/></Field>
        <Field label="Price (₹/t)"><input inputmode="decimal" value={edit @draft.price}/></Field>
        <Field label="Freight (₹/t)">
          <input inputmode="decimal" value={edit @draft.freight}/>
        </Field>
      </div>
      if @draft.value() is some(purchase) { <Summary purchase={purchase}/> }
      <Buttons save="Save block" on.cancel={on.close()}/>
    </form>
  </dialog.AlertDialog>
}

view Summary(purchase: Purchase) {
  <p class="preview">
    "That's {words.volume(purchase.size.volume())} of stone for {words.rupees(purchase.delivered_cost())}, delivered."
  </p>
  if intake.has_odd_density(purchase) {
    <p class="alert warning">
      "Check the weight and size. They come to {words.tonnes(Tonnes.units(intake.density(purchase)))} a cubic metre, and sandstone is about 2.4 t."
    </p>
  }
}
