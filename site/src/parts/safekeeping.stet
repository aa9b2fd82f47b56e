// Takes the book out of the browser, and brings it back.
import browser
import icons { Icon }
import json
import uploads
import widgets/dialog
import widgets/toasts
import ../book
import ../rules/backup { Backup }

pub view Safekeeping() {
  <h2>"Keep a copy"</h2>
  <p class="muted">"The book lives only in this browser, so download a backup now and then."</p>
  <div class="row">
    <button on.click={download_backup()}><Icon name={icons.download}/>"Download a backup"</button>
    <uploads.FileButton
      accept=".json"
      multiple={false}
      on.files={for file in value { restore(file) }}
    >
      <Icon name={icons.upload}/>"Restore a backup"
    </uploads.FileButton>
    <button
      on.click={Files.download(File([backup.spreadsheet(book.blocks)], "blocks-{book.today}.csv"))}
    >
      <Icon name={icons.sheet}/>"Export a spreadsheet"
    </button>
  </div>
}

fn download_backup() {
  text = json.encode(Backup { yard_terms: book.yard_terms, blocks: book.blocks })
  Files.download(File([text], "yield-book-{book.today}.json"))
}

action restore(file: File) {
  skip if running

  text = (await Files.read_text(file)) else ""
  found = json.try_decode<Backup>(text) else {
    toasts.show(
      "That isn't a Yield Book backup, or it's damaged. Nothing has changed.",
      kind: :error,
    )
    return
  }

  detail = "It has {blocks(found.blocks.size)}. They'll replace the {blocks(book.blocks.size)} and the settings that are here now."
  if await dialog.confirm(
    "Restore this backup?",
    detail: detail,
    accept: "Replace my book",
    is_destructive: true,
  ) {
    book.restore(found)
    toasts.show("The backup is restored.", kind: :success)
  }
}

fn blocks(count: Int) -> Text { count.with_noun("block", "blocks") }
