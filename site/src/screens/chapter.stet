// A chapter's text, with a margin beside each paragraph.
import ../rules/full_chapter { FullChapter }
import ../rules/reader { Reader }
import ../words/names
import ../words/prose
import ./margin { MarginNote, Slip }

// The chapter is shown as a draft if the reader hasn't got this far.
pub view ChapterText(full: FullChapter, reader: Reader) {
  live notes = reader.notes_on(full.account.chapter)
  account = full.account

  <article class="chapter person-{account.narrator.name}">
    <header class="line">
      <hgroup>
        <p class="eyebrow">"Chapter {account.chapter}, told by {names.full(account.narrator)}"</p>
        <h2>{names.of_chapter(account.chapter)}</h2>
      </hgroup>
      if reader.narrators.size < account.chapter {
        <p class="unread">
          <b>"Draft"</b>"The reader hasn’t seen this. Pick another face to compare."
        </p>
      }
    </header>
    <div class="line"><p class="opening">{prose.opening(full)}</p></div>
    for position, passage in account.passages key position {
      paragraph = prose.paragraph(account, position)
      <div class="line">
        <p class="passage" data-number={position + 1}>
          "{paragraph.lead} {paragraph.body} "
          <span class="slant-{passage.slant.name}">{paragraph.aside}</span>
        </p>
        if @notes.get(position) is some(note) {
          <MarginNote reader={reader} note={note} position={position}/>
        } else {
          <Slip reader={reader} note={reader.would_note(account)[position]}/>
        }
      </div>
    }
  </article>
}
