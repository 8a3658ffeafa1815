// Where the editor picks a passage to strike, and then cuts it or asks for another in its place.
import widgets/dialog
import ../art/people { Portrait }
import ../rules/narration { answer }
import ../rules/pencil { Choice, Mark, Position, printed }
import ../rules/reader { Reader }
import ../rules/story { Account, Person }
import ../rules/village { Village }
import ../words/script
import ./margin { Slip }

// The reader here has read only the chapters before this one.
pub view Marking(village: Village, reader: Reader, draft: Account, on.mark: Mark, on.close) {
  var position: Position = 0

  <dialog.Dialog class="marking" aria-label="The blue pencil" on.close={on.close()}>
    <h2>"The blue pencil"</h2>
    <fieldset>
      <legend>"Which passage do you strike?"</legend>
      for i, passage in draft.passages key i {
        <label>
          <input type="radio" name="struck" checked={@position == i} on.change={@position = i}/>
          <span>"{i + 1}. " <span class="choice">{script.of(passage.scene).gist}</span></span>
        </label>
      }
    </fieldset>
    <button class="cut" on.click={on.mark(Mark { position: @position })}>
      "Cut passage {@position + 1}"
    </button>
    <h3>"Or question {draft.narrator.first_name}, and print the answer in its place"</h3>
    <ul>
      for about in Person.all {
        <Question
          village={village}
          reader={reader}
          draft={draft}
          position={@position}
          about={about}
          on.ask={on.mark(Mark { position: @position, about })}
        />
      }
    </ul>
    <button class="cancel" on.click={on.close()}>"Leave it as it is"</button>
  </dialog.Dialog>
}

view Question(
  village: Village,
  reader: Reader,
  draft: Account,
  position: Position,
  about: Person,
  on.ask,
) {
  live has_answer = answer(village, draft.narrator, draft.chapter, about) is not none

  // What the reader would make of an answer depends on the passages that stay above it.
  live choice = Choice { narrator: draft.narrator, mark: Mark { position, about } }
  live notes = reader.would_note(printed(village, @choice, draft.chapter))

  <li class="question person-{about.name}">
    <button aria-describedby="answer-{about.name}" disabled={not @has_answer} on.click={on.ask()}>
      <Portrait person={about}/>
      "Ask about {about.first_name}"
    </button>
    <div id="answer-{about.name}" class="answer">
      if @has_answer {
        <Slip reader={reader} note={@notes[position]}/>
      } else {
        <i>"nothing more to tell"</i>
      }
    </div>
  </li>
}
