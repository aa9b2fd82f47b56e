// One form for every kind of entry, whether it's new or being corrected.
import calls
import editing { Draft }
import form_state
import widgets/dialog
import widgets/toasts
import ../rules/basis { Basis }
import ../rules/block { Block, Change }
import ../rules/entry { Entry, Work }
import ../state/book
import ../state/calendar
import ../story
import ./common { Buttons, DayField }
import ./entry_preview { Preview }
import ./work_fields { WorkFields, clear_unknowns }

// A new entry starts from some suggested work. One that's corrected is found by its id.
pub type Request = add(Work) | correct(Int)

pub view EntryDialog(block: Block, request: Request, on.close) {
  var basis = match request {
    :add(work) => Basis.of(block, work)
    :correct(id) => Basis.entry(id)
  }

  task close_if_changed {
    run while @basis.upset_in(block) is some(upset)

    toasts.show(
      "Another tab has changed {story.changed(upset)}, so nothing was saved.",
      kind: :warning,
    )
    await on.close()
  }

  match request {
    :add(work) => <EntryForm
      block={block}
      entry={Entry { id: 0, day: calendar.today, work }}
      is_new={true}
      on.close={on.close()}
    />
    :correct(id) => for entry in block.entries if entry.id == id {
      <EntryForm block={block} entry={entry} is_new={false} on.close={on.close()}/>
    }
  }
}

fn change_for(entry: Entry, is_new: Bool) -> Change {
  if is_new { :log(entry.day, entry.work) } else { :correct(entry) }
}

// The block as it would be after a change, or the reason why it can't be made.
type Trial = fits(Block) | refused(Text)

fn try_out(take block: Block, change: Change) -> Trial {
  block.apply(change) catch conflict { return :refused(story.explain(block, change, conflict)) }
  :fits(block)
}

view EntryForm(block: Block, entry: Entry, is_new: Bool, on.close) {
  var draft = Draft.of(entry).preset((edit new) => if is_new { clear_unknowns(edit new.work) })
  live trial = @draft.value().map(typed => try_out(block, change_for(typed, is_new)))
  live title = if is_new { story.heading(entry.work) } else { "Correct this entry" }

  fn save(edited: calls.Edit<Entry>) {
    change = change_for(form_state.typed(edited), is_new)
    book.change(block.id, change) catch conflict {
      fail calls.invalid(story.explain(block, change, conflict))
    }

    on.close()
  }

  <dialog.AlertDialog aria-label={@title} on.close={on.close()}>
    <form edits={edit @draft} key={entry.id} on.submit={save(form)}>
      <hgroup>
        <h2>{@title}</h2>
        <p>"Block {block.purchase.mark}, from {block.purchase.quarry}"</p>
      </hgroup>
      if is_new and story.slabs_taken(block, entry.work) is some(taken) {
        <p class="muted">{taken}</p>
      }
      <WorkFields work={edit @draft.work}/>
      <DayField label="Date" day={edit @draft.day}/>
      <div aria-live="polite">
        if @trial is some(:refused(reason)) { <p class="alert danger">{reason}</p> }
        if @trial is some(:fits(after)) and @draft.work.value() is some(work) {
          <Preview block={after} work={work}/>
        }
      </div>
      <Buttons save="Save entry" can_save={@trial is not some(:refused(_))} on.cancel={on.close()}/>
    </form>
  </dialog.AlertDialog>
}
