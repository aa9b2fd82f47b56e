import calls
import editing { Draft }
import form_state
import widgets/toasts
import ../rules/terms { Terms }
import ../state/book
import ./common { CutFields, Field }

pub view TermsForm() {
  var draft = Draft.of(book.yard_terms)

  fn save(edited: calls.Edit<Terms>) {
    if await book.set_terms(form_state.typed(edited)) {
      toasts.show("Saved. Every quarry has been priced again.", kind: :success)
    } else {
      toasts.show("This browser couldn't keep those terms.", kind: :error)
    }
  }

  <form class="card" edits={edit @draft} key="terms" on.submit={await save(form)}>
    <hgroup>
      <h2>"The standard slab"</h2>
      <p>"Quarries are compared as if all their stone had been sawn to this."</p>
    </hgroup>
    <CutFields cut={edit @draft.standard}/>
    <h2>"Rates"</h2>
    <div class="fields">
      <Field label="Slabs sell at (₹/sq ft)">
        <input inputmode="decimal" value={edit @draft.selling_rate}/>
      </Field>
      <Field label="Sawing costs (₹/sq ft)">
        <input inputmode="decimal" value={edit @draft.sawing_rate}/>
      </Field>
      <Field label="Pieces are worth (₹/m³)">
        <input inputmode="decimal" value={edit @draft.piece_rate}/>
      </Field>
      <Field label="Margin on slab sales (%)">
        <input inputmode="numeric" value={edit @draft.margin}/>
      </Field>
    </div>
    <small class="muted">
      "A piece that's big enough for a standard slab is priced as slabs instead, unless nothing was sawn from the blocks being priced."
    </small>
    <Field
      label="Finished blocks to judge a quarry on"
      hint="Fewer follow a change sooner, and more smooth out luck."
    >
      <input inputmode="numeric" value={edit @draft.recent_blocks}/>
    </Field>
    <footer><button class="primary">"Save terms"</button></footer>
  </form>
}
