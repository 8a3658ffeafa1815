// An edition is a choice of narrator for each chapter so far. Everything else is worked out from
// that, so recasting a chapter leaves no trace of the version that it replaces.
import ./narration { narrate }
import ./reader { Reader }
import ./story { Chapter, Person }
import ./village { Village }

pub type Edition = List<Person> where it.size <= story.chapter_count

// Gives a chapter to a narrator, provided that all the chapters before it have one.
pub fn cast(take edition: Edition, chapter: Chapter, narrator: Person) -> Edition {
  if chapter <= edition.size { edition[chapter - 1] = narrator }
  if chapter == edition.size + 1 { edition.push(narrator) }
  edition
}

// The reader who has read these narrators' chapters, in order.
pub fn reader_of(village: Village, narrators: [Person]) -> Reader {
  require narrators.size <= story.chapter_count
  claim result.narrators == narrators

  // All that reaches the reader was known, by that chapter, to the chapter's narrator.
  claim every note in result.notes {
    narrators.get(note.chapter - 1) == note.narrator
      and narration.is_honest(note.passage, village, note.narrator, note.chapter)
  }

  last = narrators.last() else return Reader()
  var reader = reader_of(village, narrators[..narrators.size - 1])
  reader.read(narrate(village, last, narrators.size))
  reader
}

// The notes and opinions on the first chapters are those of a reader who never saw the rest.
pub proof fn no_reading_ahead(village: Village, narrators: [Person], read: Size) {
  require read <= narrators.size <= story.chapter_count

  spec whole = reader_of(village, narrators)
  spec early = reader_of(village, narrators[..read])
  claim every i in 0..read { whole.opinions[i] == early.opinions[i] }
  claim early.notes.size <= whole.notes.size
  claim every i in 0..early.notes.size { whole.notes[i] == early.notes[i] }

  if read < narrators.size {
    no_reading_ahead(village, narrators[..narrators.size - 1], read)
  }
}
