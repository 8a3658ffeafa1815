// The foot of the page, where the reader speaks up and the open draft is given to them.
import router
import ../art/reader_face { ReaderFace }
import ../place { Place }
import ../rules/reader { Reader }
import ../rules/story
import ../words/marginalia
import ./open_draft { OpenDraft }

pub view Foot(reader: Reader, here: Place, open: OpenDraft, on.give) {
  name = open.choice.narrator.first_name

  <footer>
    <div class="thought">
      <ReaderFace reader={reader}/>
      <p class="verdict" role="status">{marginalia.verdict(reader)}</p>
    </div>
    // Each button keeps its place, so that a double click can't skip the reader's notes.
    <div class="buttons">
      <button
        class="give"
        class.primary={not open.is_told()}
        disabled={open.is_told()}
        on.click={
          on.give()
          Window.focus("onward")
        }
      >
        match open.status {
          :untold => "Let {name} tell it"
          :told_by_another => "Let {name} tell it instead"
          :told => "{name} has told it"
        }
      </button>
      <button
        id="onward"
        class.primary={open.is_told()}
        disabled={not open.is_told()}
        on.click={router.push(here.at_page(open.chapter + 1).href())}
      >
        if open.chapter == story.chapter_count { "Read the review" } else { "Next chapter" }
      </button>
    </div>
  </footer>
}
