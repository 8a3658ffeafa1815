// The open book, where a chapter's five drafts are compared and one is given to the reader.
import widgets/tabs
import ../place { Place }
import ../rules/narration { narrate }
import ../rules/story { Chapter, Person }
import ../rules/village { Village }
import ./chapter { ChapterText }
import ./witnesses { Witnesses }

pub view Desk(village: Village, here: Place, chapter: Chapter) {
  var narrator: Person = here.edition.get(chapter - 1) else :builder
  live account = narrate(village, @narrator, chapter)

  <div class="spread">
    <div class="left-page">
      <Witnesses village={village} selected={@narrator} on.select={@narrator = value}/>
    </div>
    <div class="right-page">
      <tabs.Panel id="narrators" class="draft">
        <ChapterText account={@account}/>
      </tabs.Panel>
    </div>
  </div>
}
