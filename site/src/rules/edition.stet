// An edition is a choice of narrator for each chapter so far. Everything else is worked out from
// that, so recasting a chapter leaves no trace of the version that it replaces.
import ./narration { narrate }
import ./reader { Reader }
import ./story { Chapter, Person, Scene }
import ./village { Village }

pub type Edition = List<Person> where it.size <= story.chapter_count

// Gives a chapter to a narrator, provided that all the chapters before it have one.
pub fn cast(take edition: Edition, chapter: Chapter, narrator: Person) -> Edition {
  if chapter <= edition.size { edition[chapter - 1] = narrator }
  if chapter == edition.size + 1 { edition.push(narrator) }
  edition
}

// Whether the scene is in any of these narrators' chapters.
spec fn is_printed(scene: Scene, village: Village, narrators: [Person]) -> Bool {
  require narrators.size <= story.chapter_count

  any i in 0..narrators.size {
    any passage in narrate(village, narrators[i], i + 1).passages { passage.scene == scene }
  }
}

// The reader who has read these narrators' chapters, in order.
pub fn reader_of(village: Village, narrators: [Person]) -> Reader {
  require narrators.size <= story.chapter_count
  claim result.narrators == narrators

  // All that reaches the reader was known, by that chapter, to the chapter's narrator.
  claim every note in result.notes {
    narrators.get(note.chapter - 1) == note.narrator
      and narration.is_honest(note.passage, village, note.narrator, note.chapter)
  }

  // The reader gets each chapter whole and in order, so each note stands beside its own passage.
  claim every i in 0..narrators.size {
    result.notes_on(i + 1).map(note => note.passage)
      == narrate(village, narrators[i], i + 1).passages
  }

  // The reader knows all that these chapters print, and nothing else.
  claim every scene: Scene { result.knows(scene) == is_printed(scene, village, narrators) }

  last = narrators.last() else return Reader()
  var reader = reader_of(village, narrators[..narrators.size - 1])
  reader.read(narrate(village, last, narrators.size))
  reader
}

// The notes and opinions on the first chapters are those of a reader who never saw the rest.
pub proof fn no_reading_ahead(village: Village, narrators: [Person], read: Size) {
  require read <= narrators.size <= story.chapter_count

  spec whole = reader_of(village, narrators)
  spec early = reader_of(village, narrators[..read])
  claim every i in 0..read { whole.opinions[i] == early.opinions[i] }
  claim early.notes.size <= whole.notes.size
  claim every i in 0..early.notes.size { whole.notes[i] == early.notes[i] }

  if read < narrators.size {
    no_reading_ahead(village, narrators[..narrators.size - 1], read)
  }
}

// What was never printed can't sway the reader: two villages whose chapters read alike get the same
// notes and opinions, whoever is really to blame in each.
pub proof fn no_reading_between_the_lines(one: Village, other: Village, narrators: [Person]) {
  require narrators.size <= story.chapter_count
  require every i in 0..narrators.size {
    narrate(one, narrators[i], i + 1) == narrate(other, narrators[i], i + 1)
  }

  claim reader_of(one, narrators) == reader_of(other, narrators)

  if not narrators.is_empty() {
    no_reading_between_the_lines(one, other, narrators[..narrators.size - 1])
  }
}

// The note beside a printed passage is a surprise exactly when the passage is a revelation that no
// earlier chapter prints, and that isn't higher up in this one.
pub proof fn surprised_by_first_printing(
  village: Village,
  narrators: [Person],
  chapter: Chapter,
  position: Size,
) {
  require chapter <= narrators.size <= story.chapter_count
  require position < narrate(village, narrators[chapter - 1], chapter).passages.size

  spec passages = narrate(village, narrators[chapter - 1], chapter).passages
  spec scene = passages[position].scene
  spec reader = reader_of(village, narrators)
  claim reader.notes_on(chapter)[position].is_surprise
    == (scene.kind is :burden | :cause | :lapse | :alibi | :cover_up
      and not is_printed(scene, village, narrators[..chapter - 1])
      and every above in 0..position { passages[above].scene != scene })

  spec before = reader_of(village, narrators[..narrators.size - 1])
  if chapter < narrators.size {
    surprised_by_first_printing(village, narrators[..narrators.size - 1], chapter, position)
    prove reader.notes_on(chapter) == before.notes_on(chapter)
  } else {
    prove before.notes_on(chapter).is_empty()
    prove reader.notes_on(chapter)[position] == reader.notes[before.notes.size + position]
    prove reader.notes[before.notes.size + position].is_surprise
      == (scene.kind.is_revelation
        and not before.knows(scene)
        and every above in 0..position { passages[above].scene != scene })
  }
}
