// An edition is a choice of narrator for each chapter so far, with the editor's marks. Everything
// else is worked out from that, so a change leaves no trace of the version that it replaces.
import ./narration { answer, narrate }
import ./pencil { Choice, Mark, printed }
import ./reader { Reader }
import ./story { Chapter, Person, Scene }
import ./village { Village }

pub const marks_allowed = 3

pub type Edition = List<Choice>
  where it.size <= story.chapter_count and mark_count(it) <= marks_allowed

pub type Narrators = List<Person> where it.size <= story.chapter_count

pub fn unmarked(narrators: [Person]) -> Edition { narrators.map(narrator => Choice { narrator }) }

pub fn mark_count(edition: [Choice]) -> Int { edition.count(choice => choice.mark is not none) }

pub fn marks_left(edition: Edition) -> Int { marks_allowed - mark_count(edition) }

// Gives a chapter to a narrator, provided that all the chapters before it have one.
pub fn cast(take edition: Edition, chapter: Chapter, narrator: Person) -> Edition {
  // Recasting a chapter rubs out its mark alone.
  claim if chapter <= edition.size + 1 { result[chapter - 1] == Choice { narrator, mark: none } }
  claim every i in 0..story.chapter_count { i == chapter - 1 or result.get(i) == edition.get(i) }

  if chapter <= edition.size { edition[chapter - 1] = Choice { narrator } }
  if chapter == edition.size + 1 { edition.push(Choice { narrator }) }
  edition
}

// Makes the mark, unless it's against the rules. A question that has no answer becomes a cut.
pub fn with_mark(take edition: Edition, village: Village, chapter: Chapter, mark: Mark) -> Edition {
  claim every i in 0..story.chapter_count { i == chapter - 1 or result.get(i) == edition.get(i) }
  claim result.size == edition.size

  // The 3 is written out, so that the proof fails if marks_allowed is wrong.
  claim if edition.get(chapter - 1) is some(choice) {
    passages = narrate(village, choice.narrator, chapter).passages.size
    if choice.mark is none and mark_count(edition) < 3 and passages > max(1, mark.position) {
      has_answer =
        mark.about is some(about) and answer(village, choice.narrator, chapter, about) is not none
      result[chapter - 1] == Choice {
        narrator: choice.narrator,
        mark: Mark { position: mark.position, about: if has_answer { mark.about } else { none } },
      }
    } else {
      result[chapter - 1] == choice
    }
  }

  Choice { narrator, mark: none } = edition.get(chapter - 1) else return edition
  if marks_left(edition) == 0 { return edition }
  if not pencil.can_strike(narrate(village, narrator, chapter), mark.position) { return edition }
  is_answered = mark.about is some(about) and answer(village, narrator, chapter, about) is not none
  edition[chapter - 1].mark = if is_answered { mark } else { Mark { position: mark.position } }
  edition
}

pub fn rub_out(take edition: Edition, chapter: Chapter) -> Edition {
  claim every i in 0..story.chapter_count { result.get(i)?.narrator == edition.get(i)?.narrator }
  claim every i in 0..edition.size {
    result[i].mark == if i == chapter - 1 { none } else { edition[i].mark }
  }

  choice = edition.get(chapter - 1) else return edition
  cast(edition, chapter, choice.narrator)
}

// Whether the scene is in any of these chapters.
spec fn is_printed(scene: Scene, village: Village, edition: [Choice]) -> Bool {
  require edition.size <= story.chapter_count

  any i in 0..edition.size {
    any passage in printed(village, edition[i], i + 1).passages { passage.scene == scene }
  }
}

// The reader who has read these chapters, in order.
pub fn reader_of(village: Village, edition: [Choice]) -> Reader {
  require edition.size <= story.chapter_count
  claim result.narrators == edition.map(choice => choice.narrator)

  // All that reaches the reader was known, by that chapter, to the chapter's narrator.
  claim every note in result.notes {
    edition.get(note.chapter - 1)?.narrator == note.narrator
      and narration.is_honest(note.passage, village, note.narrator, note.chapter)
  }

  // The reader gets each chapter whole and in order, so each note stands beside its own passage.
  claim every i in 0..edition.size {
    result.notes_on(i + 1).map(note => note.passage) == printed(village, edition[i], i + 1).passages
  }

  // The reader knows all that these chapters print, and nothing else.
  claim every scene: Scene { result.knows(scene) == is_printed(scene, village, edition) }

  last = edition.last() else return Reader()
  var reader = reader_of(village, edition[..edition.size - 1])
  reader.read(printed(village, last, edition.size))
  reader
}

// The notes and opinions on the first chapters are those of a reader who never saw the rest.
pub proof fn no_reading_ahead(village: Village, edition: [Choice], read: Size) {
  require read <= edition.size <= story.chapter_count

  spec whole = reader_of(village, edition)
  spec early = reader_of(village, edition[..read])
  claim every i in 0..read { whole.opinions[i] == early.opinions[i] }
  claim early.notes.size <= whole.notes.size
  claim every i in 0..early.notes.size { whole.notes[i] == early.notes[i] }

  if read < edition.size { no_reading_ahead(village, edition[..edition.size - 1], read) }
}

// What was never printed can't sway the reader: two editions whose chapters read alike get the same
// notes and opinions, whoever is really to blame in each, and whatever was struck from either.
pub proof fn no_reading_between_the_lines(
  one: Village,
  edition: [Choice],
  other: Village,
  other_edition: [Choice],
) {
  require edition.size == other_edition.size <= story.chapter_count
  require every i in 0..edition.size {
    printed(one, edition[i], i + 1) == printed(other, other_edition[i], i + 1)
  }

  claim reader_of(one, edition) == reader_of(other, other_edition)

  if not edition.is_empty() {
    spec last = edition.size - 1
    no_reading_between_the_lines(one, edition[..last], other, other_edition[..last])
  }
}

// The note beside a printed passage is a surprise exactly when the passage is a revelation that no
// earlier chapter prints, and that isn't higher up in this one.
pub proof fn surprised_by_first_printing(
  village: Village,
  edition: [Choice],
  chapter: Chapter,
  position: Size,
) {
  require chapter <= edition.size <= story.chapter_count
  require position < printed(village, edition[chapter - 1], chapter).passages.size

  spec passages = printed(village, edition[chapter - 1], chapter).passages
  spec scene = passages[position].scene
  spec reader = reader_of(village, edition)
  claim reader.notes_on(chapter)[position].is_surprise
    == (scene.kind is :burden | :cause | :lapse | :alibi | :cover_up
      and not is_printed(scene, village, edition[..chapter - 1])
      and every above in 0..position { passages[above].scene != scene })

  spec before = reader_of(village, edition[..edition.size - 1])
  if chapter < edition.size {
    surprised_by_first_printing(village, edition[..edition.size - 1], chapter, position)
    prove reader.notes_on(chapter) == before.notes_on(chapter)
  } else {
    prove before.notes_on(chapter).is_empty()
    prove reader.notes_on(chapter)[position] == reader.notes[before.notes.size + position]
    prove reader.notes[before.notes.size + position].is_surprise
      == (scene.kind.is_revelation
        and not before.knows(scene)
        and every above in 0..position { passages[above].scene != scene })
  }
}
