// The finished edition from cover to cover, and the ways to pass it on.
import browser
import widgets/toasts
import ../art/plate { Plate }
import ../rules/editing { Edition }
import ../rules/full_chapter { full_chapters }
import ../rules/reader { Reader }
import ../rules/village { Village }
import ../words/manuscript
import ../words/names
import ./chapter { ChapterText }

action copy_link() {
  skip if running

  if await Clipboard.write("{window.location.href}") {
    toasts.show("Copied. The link opens this very edition.")
  } else {
    toasts.show("This browser wouldn’t copy it. The address bar has the same link.", kind: :error)
  }
}

pub view WholeBook(village: Village, edition: Edition, reader: Reader) {
  live chapters = full_chapters(village, edition)

  fn download() {
    Files.download(
      File([manuscript.write(@chapters, reader)], "{names.of_village(village.number)}.txt")
    )
  }

  <div class="row sharing">
    <button on.click={copy_link()}>"Copy a link to it"</button>
    <button on.click={download()}>"Download the text"</button>
  </div>
  for full in @chapters key full.account.chapter {
    <div class="spread">
      <div class="illustration"><Plate account={full.account}/></div>
      <div class="text"><ChapterText full={full} reader={reader}/></div>
    </div>
  }
}
