// What goes beside a paragraph: the editor's slip while it's a draft, and the reader's note after.
import ../rules/opinion { Feeling }
import ../rules/reader { Note, Reader }
import ../rules/story { Passage }
import ../words/marginalia
import ../words/script

pub view MarginNote(reader: Reader, note: Note, position: Int) {
  <aside class="note" style.animation-delay="{position * 250}ms">
    if note.is_surprise { <b class="surprise">"Surprise!"</b> }
    <p class="remark">{marginalia.remark(reader, note, position)}</p>
    if marginalia.tally(note) is some(tally) { <small class="tally">{tally}</small> }
  </aside>
}

// The reader here has read only the chapters before this one, and the note is the one they'd make.
pub view Slip(reader: Reader, note: Note) {
  passage = note.passage

  <aside class="slip person-{passage.scene.actor.name}">
    <b class="gist">{script.of(passage.scene).gist}</b>
    <small class="standing">"{evidence(passage)} · {prospect(reader, note)}"</small>
  </aside>
}

fn evidence(passage: Passage) -> Str {
  if passage.slant == :own { return "Own word" }
  if passage.source == :witnessed { "Eyewitness" } else { "Hearsay" }
}

fn prospect(reader: Reader, note: Note) -> Text {
  if reader.first_read(note.passage.scene) is some(chapter) {
    return if reader.believes(note.passage.scene) {
      "already read in chapter {chapter}"
    } else {
      "half believed since chapter {chapter}"
    }
  }

  change = main_change(note.effect())
  if note.is_surprise { "a revelation that {change}" } else { change }
}

fn main_change(effect: Feeling) -> Literal {
  if effect == Feeling {} { return "changes nothing" }
  if effect.suspicion.abs() >= effect.sympathy.abs() {
    return if effect.suspicion > 0 { "stirs suspicion" } else { "eases suspicion" }
  }

  if effect.sympathy > 0 { "wins sympathy" } else { "loses sympathy" }
}
