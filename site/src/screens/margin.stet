// What goes beside a paragraph: the editor's slip while it's a draft, and the reader's note after.
import ../rules/opinion
import ../rules/reader { Note, Reader }
import ../rules/story { Passage }
import ../words/marginalia
import ../words/script

pub view MarginNote(reader: Reader, note: Note, position: Int) {
  <aside class="note" style.animation-delay="{position * 250}ms">
    if note.is_surprise { <b class="surprise">"Surprise!"</b> }
    <p class="remark">{marginalia.remark(reader, note, position)}</p>
    if marginalia.tally(note) is some(tally) { <small class="tally">{tally}</small> }
  </aside>
}

// The reader here has read only the chapters before this one.
pub view Slip(reader: Reader, passage: Passage) {
  <aside class="slip person-{passage.scene.actor.name}">
    <b class="gist">{script.of(passage.scene).gist}</b>
    <small class="standing">"{evidence(passage)} · {prospect(reader, passage)}"</small>
  </aside>
}

fn evidence(passage: Passage) -> Str {
  if passage.slant == :own { return "Own word" }
  if passage.source == :witnessed { "Eyewitness" } else { "Hearsay" }
}

fn prospect(reader: Reader, passage: Passage) -> Text {
  if reader.first_read(passage.scene) is some(chapter) {
    return if reader.believes(passage.scene) {
      "already read in chapter {chapter}"
    } else {
      "half believed since chapter {chapter}"
    }
  }

  suspicion = opinion.impact(passage.scene.kind).suspicion
  leaning = if suspicion > 0 {
    "stirs suspicion"
  } else if suspicion < 0 {
    "eases suspicion"
  } else {
    "wins sympathy"
  }

  if passage.scene.kind.is_revelation { "a revelation that {leaning}" } else { leaning }
}
