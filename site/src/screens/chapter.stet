// A chapter's text, with a margin beside each paragraph.
import ../rules/story { Account }
import ../words/names
import ../words/prose

pub view ChapterText(account: Account) {
  <article class="chapter person-{account.narrator.name}">
    <header class="line">
      <hgroup>
        <p class="eyebrow">"Chapter {account.chapter}, told by {names.full(account.narrator)}"</p>
        <h2>{names.of_chapter(account.chapter)}</h2>
      </hgroup>
    </header>
    <div class="line"><p class="opening">{prose.opening(account)}</p></div>
    for position, passage in account.passages key position {
      paragraph = prose.paragraph(account, position)
      <div class="line">
        <p class="passage" data-number={position + 1}>
          "{paragraph.lead} {paragraph.body} "
          <span class="slant-{passage.slant.name}">{paragraph.aside}</span>
        </p>
      </div>
    }
  </article>
}
