// Explains how the narrators and the reader behave, and how to read a plate.
import widgets/dialog
import ../art/vignette { Vignette }
import ../rules/story { Passage, Scene, Slant, Source }

pub view Help(on.close) {
  <dialog.Dialog class="help" aria-label="How it works" on.close={on.close()}>
    <h2 tabindex="-1" autofocus>"How it works"</h2>
    <p>
      "Compare the five drafts of a chapter, and let one witness tell it. You can go back and recast any chapter, and the reader starts afresh. Only how they feel at the end counts, unless the commission says otherwise."
    </p>
    <h3>"The blue pencil"</h3>
    <p>
      "A book may have three marks, one at most in a chapter. Once a chapter is told, press “Use the blue pencil” and strike a passage. A chapter’s only passage can’t be struck."
    </p>
    <ul>
      <li>"Cut it, and the rest close up. The reader never knows that it was there."</li>
      <li>
        "Or question the narrator about one of the five, and the answer takes its place. It’s the most pressing thing that they know, would tell, and left out. “Nothing more to tell” may be ignorance, or a secret."
      </li>
      <li>"Rub a mark out to use it elsewhere. Recasting a chapter rubs out its mark too."</li>
      <li>
        "A marked book can earn a commission, but never displaces a winner with fewer marks. Hints never propose a mark, and the title page counts only unmarked editions."
      </li>
    </ul>
    <h3>"The ticks"</h3>
    <p>
      "They follow the whole edition, whichever page is open. “Blames the culprit” and “guesses wrong after chapter 5” would give the answer away, so they’re marked “?” and decided at the end, once all six chapters are told. A term such as “blames Maren” can’t be met before chapter 5."
    </p>
    <h3>"The witnesses"</h3>
    <p>
      "Each tells up to three things that they’ve seen or been told by then. Until the inquest puts them on oath, their chapters leave out their own guilt and grief, a friend’s guilt, and an enemy’s grief or alibi. They may still gossip."
    </p>
    <p>
      "A new narrator’s opening may end with a handover, which takes up something from the chapter before that they know and would tell, but can’t be struck and doesn’t move the reader."
    </p>
    <div class="legend">
      <Sample slant={:fond} source={:witnessed} caption="A friend glows"/>
      <Sample slant={:harsh} source={:witnessed} caption="An enemy looms"/>
      <Sample slant={:plain} source={:told_by(:miller)} caption="Hearsay is uncolored"/>
    </div>
    <h3>"The reader"</h3>
    <ul>
      <li>
        "Blames the most suspected person, and sides with the best liked. Either takes at least 3, and no tie. Until the bridge falls, that suspect is only watched."
      </li>
      <li>
        "Warms by 1 to whoever tells a chapter, and by 4 to someone who confesses before being exposed."
      </li>
      <li>"Half believes hearsay and self-praise, until a witness confirms it."</li>
      <li>
        "Is swayed by a narrator’s first two fond passages and first two harsh ones, and then sees through them. Retelling a scene uses one up, and its tone adds nothing."
      </li>
      <li>"Never suspects anyone by less than 0, but remembers a good word that came early."</li>
      <li>"Is surprised by a revelation only the first time that it’s told."</li>
    </ul>
    <button class="primary" on.click={on.close()}>"Back to the book"</button>
  </dialog.Dialog>
}

view Sample(slant: Slant, source: Source, caption: Str) {
  <figure>
    <svg viewBox="-104 -104 208 208" aria-hidden="true">
      <Vignette
        passage={Passage {
          scene: Scene { actor: :girl, kind: :kindness },
          happened: 1,
          source,
          slant,
        }}
      />
    </svg>
    <figcaption>{caption}</figcaption>
  </figure>
}
