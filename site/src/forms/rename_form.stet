// Renames a quarry on all its blocks, which is also how two spellings are made one.
import router
import unicode
import widgets/dialog
import ../rules/block { QuarryName }
import ../rules/quarry { Quarry }
import ../sample
import ../state/lookup
import ../state/purchases
import ./common { Buttons, Field }

pub view RenameButton(quarry: Quarry) {
  var is_open = false

  <button disabled={quarry.blocks.all(sample.is_sample)} on.click={@is_open = true}>
    "Rename"
  </button>
  if @is_open {
    <RenameForm quarry={quarry} on.close={@is_open = false}/>
  }
}

view RenameForm(quarry: Quarry, on.close) {
  var typed = quarry.name
  live other = lookup.find_quarry(@typed).map(found => found.name)
  live will_merge = @other is some(name) and name != quarry.name

  fn save(name: QuarryName) {
    spelling = if @will_merge { lookup.spelling_of(name) } else { Text(unicode.trim(name)) }
    purchases.rename_quarry(quarry, spelling)
    router.replace("/quarry?name={spelling}")
    on.close()
  }

  <dialog.AlertDialog aria-label="Rename this quarry" on.close={on.close()}>
    // allow(unchecked-edit): The form is keyed by the name, so it closes if another tab changes that.
    <form on.submit={save(form)}>
      <h2>"Rename this quarry"</h2>
      <Field label="Name"><input name="name" value={quarry.name} on.input={@typed = value}/></Field>
      if quarry.blocks.any(sample.is_sample) {
        <p class="muted">"Only your own blocks get the new name. The sample ones keep theirs."</p>
      }
      if @will_merge {
        <p class="alert warning">"Another quarry has this name, so the two will become one."</p>
      }
      <Buttons save={if @will_merge { "Merge them" } else { "Save name" }} on.cancel={on.close()}/>
    </form>
  </dialog.AlertDialog>
}
