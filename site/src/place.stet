// Where a player is. All of it is kept in the address, so Back, a reload and a shared link work.
import ./rules/commission { Commission }
import ./rules/editing { Edition, Narrators }
import ./rules/pencil { Mark, Position }
import ./rules/story { Chapter, Person }
import ./rules/village { Number, Village }

pub const review_page = story.chapter_count + 1

// With no commission, the player is at the village's title page.
pub data Place {
  number: Number = 1,
  commission: Commission? = none,
  edition: Edition = [],
  page: Int = 1,
}

// Anyone can edit an address, so this makes the best of whatever it's given.
pub fn Place.parse(village: Str, commission: Str, told: Str, page: Str, marks: Str = "") -> Place {
  number = Number.of(village.to_int() else 1) else 1
  narrators = parse_narrators(told)
  furthest = narrators.size + 1
  Place {
    number,
    commission: Commission.from_name(commission),
    edition: parse_marks(marks, Village(number), narrators),
    page: (page.to_int() else furthest).clamp(1, furthest),
  }
}

// Each person is written as the first letter of their name in the code, such as b for builder.
fn initial(person: Person) -> Text { person.name.first_bytes(1) }

fn person_for(letter: u8) -> Person? { Person.all.first_where(person => person.name[0] == letter) }

fn parse_narrators(told: Str) -> Narrators {
  var narrators = List<Person>()
  for letter in told.first_bytes(story.chapter_count).bytes {
    narrators.push(person_for(letter) else break)
  }

  narrators
}

// Makes the marks in text such as "33.41r", from the left, and skips any that can't be made.
pub fn parse_marks(marks: Str, village: Village, narrators: Narrators) -> Edition {
  var edition = editing.unmarked(narrators)
  for entry in marks.split('.') {
    (chapter, mark) = parse_mark(entry) else continue
    edition = editing.with_mark(edition, village, chapter, mark)
  }

  edition
}

// An entry has the chapter, the passage's number and, for a question, whom it's about.
fn parse_mark(entry: [u8]) -> (Chapter, Mark)? {
  if entry.size is not 2 | 3 { return none }
  chapter = try Chapter.of(try entry[0].to_digit(10))
  passage: Int = try entry[1].to_digit(10)
  about: Person? = if entry.size == 3 { try person_for(entry[2]) } else { none }
  (chapter, Mark { position: try Position.of(passage - 1), about })
}

pub fn write_marks(edition: Edition) -> Text {
  var entries = List<Text>()
  for i, choice in edition {
    mark = choice.mark else continue
    entries.push("{i + 1}{mark.position + 1}{mark.about.map(initial) else ""}")
  }

  entries.join(".")
}

pub fn Place.href(self) -> Href {
  commission = @commission else return "?village={@number}"
  told = @edition.map(choice => initial(choice.narrator)).join("")
  marks = write_marks(@edition)
  if marks.is_empty() {
    return "?village={@number}&commission={commission.name}&told={told}&page={@page}"
  }

  "?village={@number}&commission={commission.name}&told={told}&marks={marks}&page={@page}"
}

pub fn Place.at_page(self, page: Int) -> Place { Place { ..self, page } }
