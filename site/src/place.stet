// Where a player is. All of it is kept in the address, so Back, a reload and a shared link work.
import ./rules/commission { Commission }
import ./rules/edition { Edition, Narrators }
import ./rules/story { Chapter, Person }
import ./rules/village { Number }

pub const review_page = story.chapter_count + 1

// With no commission, the player is at the village's title page.
pub data Place {
  number: Number = 1,
  commission: Commission? = none,
  edition: Edition = [],
  page: Int = 1,
}

// Anyone can edit an address, so this makes the best of whatever it's given.
pub fn Place.parse(village: Str, commission: Str, told: Str, page: Str) -> Place {
  narrators = parse_narrators(told)
  furthest = narrators.size + 1
  Place {
    number: Number.of(village.to_int() else 1) else 1,
    commission: Commission.from_name(commission),
    edition: edition.unmarked(narrators),
    page: (page.to_int() else furthest).clamp(1, furthest),
  }
}

// Each narrator is written as the first letter of their name in the code, such as b for builder.
fn parse_narrators(told: Str) -> Narrators {
  var narrators = List<Person>()
  for letter in told.first_bytes(story.chapter_count).bytes {
    narrators.push(Person.all.first_where(person => person.name[0] == letter) else break)
  }

  narrators
}

pub fn Place.href(self) -> Href {
  commission = @commission else return "?village={@number}"
  told = @edition.map(choice => "{choice.narrator.name.first_bytes(1)}").join("")
  "?village={@number}&commission={commission.name}&told={told}&page={@page}"
}

pub fn Place.at_page(self, page: Int) -> Place { Place { ..self, page } }

pub fn Place.with_narrator(self, chapter: Chapter, narrator: Person) -> Place {
  Place { ..self, edition: edition.cast(@edition, chapter, narrator) }
}
