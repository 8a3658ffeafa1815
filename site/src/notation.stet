// How an edition is written as text: its narrators as in "bbbr", and its marks as in "33.41r".
// Links have both, and saves have the marks. So a change here breaks the links that players have
// shared, and one to the marks or the initials breaks their saves too.
import ./rules/editing { Edition, Narrators }
import ./rules/pencil { Mark, Position }
import ./rules/story { Chapter, Person }
import ./rules/village { Village }

// Each person is written as the first letter of their name in the code, such as b for builder.
fn initial(person: Person) -> Text { person.name.first_bytes(1) }

fn person_for(letter: u8) -> Person? { Person.all.first_where(person => person.name[0] == letter) }

// Reads as far as the first letter that's nobody's.
pub fn parse_narrators(told: Str) -> Narrators {
  var narrators = List<Person>()
  for letter in told.first_bytes(story.chapter_count).bytes {
    narrators.push(person_for(letter) else break)
  }

  narrators
}

pub fn write_narrators(edition: Edition) -> Text {
  edition.map(choice => initial(choice.narrator)).join("")
}

// Makes the marks in text such as "33.41r", from the left, and skips any that can't be made.
pub fn parse_marks(marks: Str, village: Village, narrators: Narrators) -> Edition {
  var edition = editing.unmarked(narrators)
  for entry in marks.split('.') {
    (chapter, mark) = parse_mark(entry) else continue
    edition = editing.with_mark(edition, village, chapter, mark)
  }

  edition
}

// An entry has the chapter, the passage's number and, for a question, whom it's about.
fn parse_mark(entry: [u8]) -> (Chapter, Mark)? {
  if entry.size is not 2 | 3 { return none }
  chapter = try Chapter.of(try entry[0].to_digit(10))
  passage: Int = try entry[1].to_digit(10)
  about: Person? = if entry.size == 3 { try person_for(entry[2]) } else { none }
  (chapter, Mark { position: try Position.of(passage - 1), about })
}

pub fn write_marks(edition: Edition) -> Text {
  var entries = List<Text>()
  for i, choice in edition {
    mark = choice.mark else continue
    entries.push("{i + 1}{mark.position + 1}{mark.about.map(initial) else ""}")
  }

  entries.join(".")
}
