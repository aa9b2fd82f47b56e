// The fields that each kind of work needs.
import editing { Draft }
import ../rules/entry { Cause, Sawing, Work }
import ../rules/measures { Cuboid, Cut }
import ./common { CutFields, Field, SizeFields }

// Blanks whatever only the foreman can know, so that a guess is never saved by accident.
pub fn clear_unknowns(edit work: Draft<Work>) {
  if work.sawn.is_on() { editing.enter(edit work.sawn.good, "") }
  if work.set_aside.is_on() { clear_size(edit work.set_aside) }
  if work.discarded.is_on() { clear_size(edit work.discarded.size) }
  if work.slabs_sold.is_on() { editing.enter(edit work.slabs_sold.rate, "") }
  if work.piece_sold.is_on() { editing.enter(edit work.piece_sold.amount, "") }
  if work.slabs_broke.is_on() {
    editing.enter(edit work.slabs_broke.count, "")
    editing.enter(edit work.slabs_broke.fault, "")
  }

  if work.cut_down.is_on() {
    editing.enter(edit work.cut_down.count, "")
    editing.enter(edit work.cut_down.length, "")
    editing.enter(edit work.cut_down.width, "")
  }
}

fn clear_size(edit size: Draft<Cuboid>) {
  editing.enter(edit size.length, "")
  editing.enter(edit size.width, "")
  editing.enter(edit size.height, "")
}

pub view WorkFields(edit work: Draft<Work>) {
  if @work.sawn.is_on() {
    <div class="fields">
      <Field label="Good slabs"><input inputmode="numeric" value={edit @work.sawn.good}/></Field>
      <Field label="Cracked rejects">
        <input inputmode="numeric" value={edit @work.sawn.cracked}/>
      </Field>
    </div>
    <CutFields cut={edit @work.sawn.cut}/>
  } else if @work.set_aside.is_on() {
    <p class="muted">"This is sound stone that you can saw or sell later, so it isn't waste."</p>
    <SizeFields size={edit @work.set_aside}/>
  } else if @work.discarded.is_on() {
    <SizeFields size={edit @work.discarded.size}/>
    <CauseFields legend="Why was it no use?" cause={edit @work.discarded.cause}/>
  } else if @work.finished.is_on() {
    <CauseFields legend="Why is the rest no use?" cause={edit @work.finished}/>
  } else if @work.slabs_sold.is_on() {
    <div class="fields">
      <Field label="Slabs sold">
        <input inputmode="numeric" value={edit @work.slabs_sold.count}/>
      </Field>
      <Field label="Rate (₹/sq ft)">
        <input inputmode="decimal" value={edit @work.slabs_sold.rate}/>
      </Field>
    </div>
  } else if @work.piece_sold.is_on() {
    <Field label="Sold for (₹)">
      <input inputmode="decimal" value={edit @work.piece_sold.amount}/>
    </Field>
  } else if @work.slabs_broke.is_on() {
    <Field label="Slabs that broke">
      <input inputmode="numeric" value={edit @work.slabs_broke.count}/>
    </Field>
    <fieldset>
      <legend>"Why did they break?"</legend>
      <label>
        <input type="radio" value="hidden_crack" checked={edit @work.slabs_broke.fault}/>
        "A hidden crack, which is the quarry's fault"
      </label>
      <label>
        <input type="radio" value="handling" checked={edit @work.slabs_broke.fault}/>
        "Handling, which is the yard's"
      </label>
    </fieldset>
  } else if @work.cut_down.is_on() {
    <div class="fields">
      <Field label="Slabs cut down">
        <input inputmode="numeric" value={edit @work.cut_down.count}/>
      </Field>
      <Field label="New slabs from each">
        <input inputmode="numeric" value={edit @work.cut_down.per_slab}/>
      </Field>
      <Field label="New length (cm)">
        <input inputmode="numeric" value={edit @work.cut_down.length}/>
      </Field>
      <Field label="New width (cm)">
        <input inputmode="numeric" value={edit @work.cut_down.width}/>
      </Field>
    </div>
  } else {
    <CauseFields legend="Why is it no use?" cause={edit @work.piece_scrapped.cause}/>
  }
}

view CauseFields(legend: Str, edit cause: Draft<Cause>) {
  <fieldset>
    <legend>{legend}</legend>
    <label>
      <input type="radio" value="shape" checked={edit @cause}/>
      "Awkward shape, such as skin or a wedge"
    </label>
    <label>
      <input type="radio" value="flaws" checked={edit @cause}/>"Flaws, such as cracks or clay seams"
    </label>
  </fieldset>
}
