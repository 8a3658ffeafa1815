// The open book, where a chapter's five drafts are compared and one is given to the reader.
import router
import widgets/tabs
import ../art/banks { Banks }
import ../art/plate { Plate }
import ../place { Place }
import ../rules/editing { Edition }
import ../rules/full_chapter { FullChapter }
import ../rules/story { Chapter, Person }
import ../rules/village { Village }
import ../shelf
import ./blue_pencil { BluePencil }
import ./chapter { ChapterText }
import ./foot { Foot }
import ./open_draft { OpenDraft }
import ./witnesses { Witnesses }

pub view Desk(village: Village, here: Place, chapter: Chapter) {
  // This is whose draft is being looked at, until it's given to the reader.
  var picked: Person? = none
  live open = OpenDraft(here.edition, chapter, @picked)
  live narrator = @open.choice.narrator
  live full = FullChapter(village, here.edition, chapter, @open.choice)
  live reader = editing.reader_of(village, here.edition[..@open.chapters_read()])

  // A handover lengthens the opening, and an answer may be longer than the passage that it
  // replaces.
  live is_set_closer = @full.handover is not none or @open.choice.mark?.about is not none

  fn revise(edition: Edition) {
    if here.commission is some(commission) {
      shelf.keep(village, commission, here.edition, edition)
    }

    router.step(Place { ..here, edition }.href())
    @picked = none
  }

  fn give() { revise(editing.cast(here.edition, chapter, @narrator)) }

  <div class="spread">
    <div class="left-page">
      <Witnesses village={village} selected={@narrator} on.select={@picked = value}/>
      <Plate account={@full.account}/>
    </div>
    <div class="right-page" class.set-closer={@is_set_closer}>
      <tabs.Panel id="narrators" class="draft">
        <BluePencil
          village={village}
          edition={here.edition}
          open={@open}
          on.revise={revise(value)}
        />
        <ChapterText full={@full} reader={@reader}/>
      </tabs.Panel>
      <Foot reader={@reader} here={here} open={@open} on.give={give()}/>
    </div>
    <div class="mind"><Banks reader={@reader}/></div>
  </div>
}
