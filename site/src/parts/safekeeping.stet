// Takes the book out of the browser, and brings it back.
import browser
import icons { Icon }
import json
import uploads
import widgets/dialog
import widgets/toasts
import ../book
import ../rules/backup { Backup }

var under_way: Backup? = none

pub view Safekeeping() {
  var chosen: Backup? = none

  action read_backup(file: File) {
    skip if running

    text = (await Files.read_text(file)) else ""
    @chosen = Backup.read(text)
    if @chosen is none {
      toasts.show(
        "That isn't a Yield Book backup, or it's damaged. Nothing has changed.",
        kind: :error,
      )
    }
  }

  <h2>"Keep a copy"</h2>
  <p class="muted">"The book lives only in this browser, so download a backup now and then."</p>
  <div class="row">
    <button on.click={download_backup()}><Icon name={icons.download}/>"Download a backup"</button>
    <uploads.FileButton
      accept=".json"
      multiple={false}
      on.files={for file in value { read_backup(file) }}
    >
      <Icon name={icons.upload}/>"Restore a backup"
    </uploads.FileButton>
    <button
      on.click={Files.download(File([backup.spreadsheet(book.blocks)], "blocks-{book.today}.csv"))}
    >
      <Icon name={icons.sheet}/>"Export a spreadsheet"
    </button>
  </div>
  if @chosen is some(chosen) {
    <RestoreQuestion chosen={chosen} on.close={@chosen = none}/>
  }
}

fn download_backup() {
  text = json.encode(Backup { yard_terms: book.yard_terms, blocks: book.blocks })
  Files.download(File([text], "yield-book-{book.today}.json"))
}

view RestoreQuestion(chosen: Backup, on.close) {
  fn restore() {
    @under_way = chosen
    on.close()
  }

  <dialog.AlertDialog class="confirm" aria-label="Restore this backup?" on.close={on.close()}>
    <h2>"Restore this backup?"</h2>
    <p>
      "It has {blocks(chosen.blocks.size)}. They'll replace the {blocks(book.blocks.size)} and the settings that are here now."
    </p>
    if book.unreadable_count > 0 {
      <p class="alert warning">
        "It will also erase {book.unreadable_count.with_noun("saved block", "saved blocks")} that couldn't be read, which only an older backup can bring back."
      </p>
    }
    <div class="confirm-buttons">
      <button on.click={on.close()}>"Cancel"</button>
      <button class="danger" on.click={restore()}>"Replace my book"</button>
    </div>
  </dialog.AlertDialog>
}

// The layout draws this, so that a restore goes on whichever screen is open.
pub view RestoreUnderWay() {
  fn end(is_restored: Bool) {
    @under_way = none
    if is_restored {
      toasts.show("The backup is restored.", kind: :success)
    } else {
      toasts.show(
        "The restore failed, because this browser couldn't save it. Nothing has changed.",
        kind: :error,
        duration: 10s,
      )
    }
  }

  from = @under_way else return

  <book.Restorer from={from} on.end={end(value)}/>
  <dialog.AlertDialog class="confirm" aria-label="Restoring the backup" on.close={}>
    <p aria-busy="true">"Restoring the backup…"</p>
  </dialog.AlertDialog>
}

fn blocks(count: Int) -> Text { count.with_noun("block", "blocks") }
