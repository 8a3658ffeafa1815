// The editor's corner of the margin, with this chapter's mark and how many are left. It's no part
// of the chapter's text, so the finished edition can't show what was struck.
import icons { Icon }
import ../rules/editing { Edition }
import ../rules/narration { narrate }
import ../rules/pencil
import ../rules/story { Account }
import ../rules/village { Village }
import ../words/names
import ../words/script
import ./marking { Marking }
import ./open_draft { OpenDraft }

pub view BluePencil(village: Village, edition: Edition, open: OpenDraft, on.revise: Edition) {
  // Back can change the edition under the dialog, which then goes.
  var opened_on: Edition? = none
  live choice = open.choice
  live draft = narrate(village, @choice.narrator, open.chapter)
  live refusal = reason_not_to_mark(edition, @draft)

  // Otherwise the dialog would come back by itself when that edition did.
  task forget_dialog {
    run while @opened_on != edition

    @opened_on = none
  }

  fn press() {
    if @choice.mark is none {
      @opened_on = edition
    } else {
      on.revise(editing.rub_out(edition, open.chapter))
    }
  }

  <section class="blue-pencil" class.on-draft={not open.is_told()} aria-label="Blue pencil">
    <div role="status">
      <p class="marks-left">
        <Icon name={icons.pencil}/>
        <b>"{editing.marks_left(edition).with_noun("mark", "marks")} left"</b>
      </p>
      <p id="pencil-note">
        if @choice.mark is some(mark) {
          if mark.about is some(about) {
            "Asked about {about.first_name}, in place of passage {mark.position + 1}: "
          } else {
            "Cut (was passage {mark.position + 1}): "
          }
          <del>{script.of(@draft.passages[mark.position].scene).gist}</del>
        } else if open.is_told() {
          {@refusal else "Cut a passage, or question {@choice.narrator.first_name} for another."}
        } else if edition.get(open.chapter - 1)?.mark is not none {
          "Recasting this chapter rubs out its mark."
        } else {
          "Once it’s told, you can use the blue pencil."
        }
      </p>
    </div>
    // One button does both jobs, so that it keeps the focus.
    if open.is_told() {
      <button
        aria-describedby="pencil-note"
        class.rubs-out={@choice.mark is not none}
        disabled={@choice.mark is none and @refusal is not none}
        on.click={press()}
      >
        if @choice.mark is none { "Use the blue pencil" } else { "Rub out the mark" }
      </button>
    }
  </section>
  if @opened_on == edition {
    <Marking
      village={village}
      reader={editing.reader_of(village, edition[..open.chapter - 1])}
      draft={@draft}
      on.mark={
        @opened_on = none
        on.revise(editing.with_mark(edition, village, open.chapter, value))
      }
      on.close={@opened_on = none}
    />
  }
}

fn reason_not_to_mark(edition: Edition, draft: Account) -> Text? {
  if not pencil.can_strike(draft, 0) { return "A chapter’s only passage can’t be struck." }
  if editing.marks_left(edition) > 0 { return none }

  var marked = List<Text>()
  for i, choice in edition {
    if choice.mark is not none { marked.push("{i + 1}") }
  }

  "Chapters {names.in_a_list(marked)} have them. Rub one out to use it here."
}
