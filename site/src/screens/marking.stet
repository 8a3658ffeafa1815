// Where the editor picks a passage to strike.
import widgets/dialog
import ../rules/pencil { Mark, Position }
import ../rules/story { Account }
import ../words/script

pub view Marking(draft: Account, on.mark: Mark, on.close) {
  var position: Position = 0

  <dialog.Dialog class="marking" aria-label="The blue pencil" on.close={on.close()}>
    <h2>"The blue pencil"</h2>
    <fieldset>
      <legend>"Which passage do you strike?"</legend>
      for i, passage in draft.passages key i {
        <label>
          <input type="radio" name="struck" checked={@position == i} on.change={@position = i}/>
          <span>"{i + 1}. " <span class="choice">{script.of(passage.scene).gist}</span></span>
        </label>
      }
    </fieldset>
    <button class="cut" on.click={on.mark(Mark { position: @position })}>
      "Cut passage {@position + 1}"
    </button>
    <button class="cancel" on.click={on.close()}>"Leave it as it is"</button>
  </dialog.Dialog>
}
