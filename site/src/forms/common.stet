// Fields that several forms share.
import editing { Draft }
import time { Date }
import ../book
import ../rules/measures { Cuboid }

pub view SizeFields(edit size: Draft<Cuboid>) {
  <div class="fields three">
    <label>"Length (cm)" <input inputmode="numeric" value={edit @size.length}/></label>
    <label>"Width (cm)" <input inputmode="numeric" value={edit @size.width}/></label>
    <label>"Height (cm)" <input inputmode="numeric" value={edit @size.height}/></label>
  </div>
}

// The book records what has happened, so a day in the future is a mistake.
pub view DayField(label: Str, edit day: Draft<Date>) {
  <label>{label} <input type="date" max={book.today} value={edit @day}/></label>
}

pub view Buttons(save: Str, on.cancel) {
  <footer>
    <button type="button" on.click={on.cancel()}>"Cancel"</button>
    <button class="primary">{save}</button>
  </footer>
}
