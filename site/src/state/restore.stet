// Replaces the whole book with a backup, from the question to the word that it's saved.
import storage
import widgets/dialog
import widgets/toasts
import ../rules/backup { Backup }
import ../rules/leaf { Leaf, terms_key }
import ./book { is_on_disk }

var under_way: Backup? = none

pub view RestoreQuestion(chosen: Backup, on.close) {
  fn restore() {
    @under_way = chosen
    on.close()
  }

  <dialog.AlertDialog class="confirm" aria-label="Restore this backup?" on.close={on.close()}>
    <h2>"Restore this backup?"</h2>
    <p>
      "It has {blocks(chosen.blocks.size)}. They'll replace the {blocks(book.blocks.size)} and the settings that are here now."
    </p>
    if book.unreadable_count > 0 {
      <p class="alert warning">
        "It will also erase {book.unreadable_count.with_noun("saved block", "saved blocks")} that couldn't be read, which only an older backup can bring back."
      </p>
    }
    <div class="confirm-buttons">
      <button on.click={on.close()}>"Cancel"</button>
      <button class="danger" on.click={restore()}>"Replace my book"</button>
    </div>
  </dialog.AlertDialog>
}

fn blocks(count: Int) -> Text { count.with_noun("block", "blocks") }

// The layout draws this, so that a restore goes on whichever screen is open.
pub view RestoreUnderWay() {
  if @under_way is some(from) { <Restoring from={from}/> }
}

view Restoring(from: Backup) {
  // Records go on showing a change that couldn't be saved, and try it again with the next. So the
  // backup is written through a second set, which goes with this view.
  live scratch = storage.records<Leaf>(book.collection, shows_notice: false)

  task restore {
    await until not @scratch.is_loading
    if @scratch.is_unavailable or not await write_over(@scratch, from) {
      return end(is_restored: false)
    }

    // The old book's unsaved changes would otherwise land on the backup.
    if not book.leaves.is_saved { _ = await write_over(book.leaves, from) }
    await until book.leaves.all == @scratch.all or @scratch.has_failed or book.cannot_save
    end(is_restored: true)
  }

  <dialog.AlertDialog class="confirm" aria-label="Restoring the backup" on.close={}>
    <p aria-busy="true">"Restoring the backup…"</p>
  </dialog.AlertDialog>
}

fn end(is_restored: Bool) {
  @under_way = none
  if is_restored {
    toasts.show("The backup is restored.", kind: :success)
  } else {
    toasts.show(
      "The restore failed, because this browser couldn't save it. Nothing has changed.",
      kind: :error,
      duration: 10s,
    )
  }
}

// Replaces the whole book in one save, and returns whether that worked. A browser that's full may
// refuse every write and still carry out a removal, so nothing is removed until then.
fn write_over(leaves: storage.records<Leaf>, from: Backup) -> Bool {
  for key in leaves.all.keys() + leaves.unreadable { leaves.set(key, :blank) }
  for block in from.blocks { leaves.set(block.id, :block(block)) }
  leaves.set(terms_key, :terms(from.yard_terms))
  if not await is_on_disk(leaves) { return false }

  for key in leaves.all.keys() {
    if leaves.all.get(key) is some(:blank) { leaves.remove(key) }
  }

  // A blank that's left does no harm.
  _ = await is_on_disk(leaves)
  true
}
