// Fields that several forms share.
import editing { Draft }
import time { Date }
import ../rules/measures { Cuboid, Cut }
import ../state/calendar

// A field's error is drawn after its label, and the box keeps the two in one cell of a grid.
pub view Field(label: Str, children: view(), hint: Str = "") {
  <div>
    <label>
      {label}
      children()
      if not hint.is_empty() { <small>{hint}</small> }
    </label>
  </div>
}

pub view SizeFields(edit size: Draft<Cuboid>) {
  <div class="fields three">
    <Field label="Length (cm)"><input inputmode="numeric" value={edit @size.length}/></Field>
    <Field label="Width (cm)"><input inputmode="numeric" value={edit @size.width}/></Field>
    <Field label="Height (cm)"><input inputmode="numeric" value={edit @size.height}/></Field>
  </div>
}

pub view CutFields(edit cut: Draft<Cut>) {
  <div class="fields">
    <Field label="Slab length (cm)"><input inputmode="numeric" value={edit @cut.length}/></Field>
    <Field label="Slab width (cm)"><input inputmode="numeric" value={edit @cut.width}/></Field>
    <Field label="Thickness (mm)"><input inputmode="decimal" value={edit @cut.thickness}/></Field>
    <Field label="Blade cut (mm)"><input inputmode="decimal" value={edit @cut.kerf}/></Field>
  </div>
}

// The book records what has happened, so a day in the future is a mistake.
pub view DayField(label: Str, edit day: Draft<Date>) {
  <Field label={label}><input type="date" max={calendar.today} value={edit @day}/></Field>
}

pub view Buttons(save: Str, can_save: Bool = true, on.cancel) {
  <footer>
    <button type="button" on.click={on.cancel()}>"Cancel"</button>
    <button class="primary" disabled={not can_save}>{save}</button>
  </footer>
}
