// Where a player is. All of it is kept in the address, so Back, a reload and a shared link work.
// The marks are written as they are in a save, so read notation.stet before you change their form.
import ./notation
import ./rules/commission { Commission }
import ./rules/editing { Edition }
import ./rules/story
import ./rules/village { Number, Village }

pub const review_page = story.chapter_count + 1

// With no commission, the player is at the village's title page.
pub data Place {
  number: Number = 1,
  commission: Commission? = none,
  edition: Edition = [],
  page: Int = 1,
}

// The parts of an address, as they were written. One that's missing is empty.
pub data Address {
  village: Text = "",
  commission: Text = "",
  told: Text = "",
  marks: Text = "",
  page: Text = "",
}

// Anyone can edit an address, so this makes the best of whatever it's given.
pub fn Place.parse(address: Address) -> Place {
  number = Number.of(address.village.to_int() else 1) else 1
  narrators = notation.parse_narrators(address.told)
  furthest = narrators.size + 1
  Place {
    number,
    commission: Commission.from_name(address.commission),
    edition: notation.parse_marks(address.marks, Village(number), narrators),
    page: (address.page.to_int() else furthest).clamp(1, furthest),
  }
}

pub fn Place.href(self) -> Href {
  var link: Href = "?village={@number}"
  commission = @commission else return link
  link = "{link}&commission={commission.name}&told={notation.write_narrators(@edition)}"
  marks = notation.write_marks(@edition)
  if not marks.is_empty() { link = "{link}&marks={marks}" }
  "{link}&page={@page}"
}

pub fn Place.at_page(self, page: Int) -> Place { Place { ..self, page } }
