// The foot of the page, where the reader speaks up and the chapter is handed over.
import router
import ../art/reader_face { ReaderFace }
import ../place { Place }
import ../rules/reader { Reader }
import ../rules/story { Chapter, Person }
import ../words/marginalia

pub view Foot(reader: Reader, here: Place, chapter: Chapter, narrator: Person, on.give) {
  live chosen = here.edition.get(chapter - 1)?.narrator

  <footer>
    <div class="thought">
      <ReaderFace reader={reader}/>
      <p class="verdict" role="status">{marginalia.verdict(reader)}</p>
    </div>
    // Each button keeps its place, so that a double click can't skip the reader's notes.
    <div class="buttons">
      <button
        class="give"
        class.primary={@chosen != narrator}
        disabled={@chosen == narrator}
        on.click={
          on.give()
          Window.focus("onward")
        }
      >
        match @chosen {
          none => "Let {narrator.first_name} tell it"
          some(other) if other != narrator => "Let {narrator.first_name} tell it instead"
          some(_) => "{narrator.first_name} has told it"
        }
      </button>
      <button
        id="onward"
        class.primary={@chosen == narrator}
        disabled={@chosen != narrator}
        on.click={router.push(here.at_page(chapter + 1).href())}
      >
        if chapter == story.chapter_count { "Read the review" } else { "Next chapter" }
      </button>
    </div>
  </footer>
}
