// What follows the review: the player's own edition, or the truth.
import widgets/tabs
import ../rules/editing { Edition }
import ../rules/reader { Reader }
import ../rules/village { Village }
import ./chronicle { Chronicle }
import ./whole_book { WholeBook }

table Part | title: Str {
  edition  | "Your edition"
  truth    | "What really happened (spoilers)"
}

pub view Appendix(village: Village, edition: Edition, reader: Reader) {
  var open = Part.edition

  <div class="appendix">
    <tabs.Tabs
      id="appendix"
      aria-label="After the review"
      items={Part.all}
      selected={@open}
      on.select={@open = value}
    >
      view label(part) { {part.title} }
    </tabs.Tabs>
    <tabs.Panel id="appendix" class="panel">
      match @open {
        :edition => <WholeBook village={village} edition={edition} reader={reader}/>
        :truth => <Chronicle village={village} reader={reader}/>
      }
    </tabs.Panel>
  </div>
}
