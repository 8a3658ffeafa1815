// The finished edition from cover to cover, and the ways to pass it on.
import browser
import widgets/toasts
import ../art/plate { Plate }
import ../rules/editing { Edition }
import ../rules/handover { handover_after }
import ../rules/pencil { printed }
import ../rules/reader { Reader }
import ../rules/village { Village }
import ../words/manuscript
import ../words/names
import ./chapter { ChapterText }

action copy_link() {
  skip if running

  if await Clipboard.write("{window.location.href}") {
    toasts.show("Copied. The link opens this very edition.")
  } else {
    toasts.show("This browser wouldn’t copy it. The address bar has the same link.", kind: :error)
  }
}

pub view WholeBook(village: Village, edition: Edition, reader: Reader) {
  live chapters = List.filled_by(
    edition.size,
    i => (printed(village, edition[i], i + 1), handover_after(village, edition[..i], edition[i])),
  )

  fn download() {
    Files.download(
      File([manuscript.write(@chapters, reader)], "{names.of_village(village.number)}.txt")
    )
  }

  <div class="row sharing">
    <button on.click={copy_link()}>"Copy a link to it"</button>
    <button on.click={download()}>"Download the text"</button>
  </div>
  for (account, handover) in @chapters key account.chapter {
    <div class="spread">
      <div class="illustration"><Plate account={account}/></div>
      <div class="text"><ChapterText account={account} handover={handover} reader={reader}/></div>
    </div>
  }
}
