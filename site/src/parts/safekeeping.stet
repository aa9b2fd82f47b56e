// Takes the book out of the browser, and brings it back.
import browser
import icons { Icon }
import json
import uploads
import widgets/toasts
import ../rules/backup { Backup }
import ../state/book
import ../state/calendar
import ../state/restore { RestoreQuestion }

pub view Safekeeping() {
  var chosen: Backup? = none

  action read_backup(file: File) {
    skip if running

    text = (await Files.read_text(file)) else ""
    @chosen = Backup.read(text)
    if @chosen is none {
      toasts.show(
        "That isn't a Yield Book backup, or it's damaged. Nothing has changed.",
        kind: :error,
      )
    }
  }

  <h2>"Keep a copy"</h2>
  <p class="muted">"The book lives only in this browser, so download a backup now and then."</p>
  <div class="row">
    <button on.click={download_backup()}><Icon name={icons.download}/>"Download a backup"</button>
    <uploads.FileButton
      accept=".json"
      multiple={false}
      on.files={for file in value { read_backup(file) }}
    >
      <Icon name={icons.upload}/>"Restore a backup"
    </uploads.FileButton>
    <button
      on.click={Files.download(
        File([backup.spreadsheet(book.blocks)], "blocks-{calendar.today}.csv")
      )}
    >
      <Icon name={icons.sheet}/>"Export a spreadsheet"
    </button>
  </div>
  if @chosen is some(chosen) {
    <RestoreQuestion chosen={chosen} on.close={@chosen = none}/>
  }
}

fn download_backup() {
  text = json.encode(Backup { yard_terms: book.yard_terms, blocks: book.blocks })
  Files.download(File([text], "yield-book-{calendar.today}.json"))
}
