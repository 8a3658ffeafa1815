// What people, chapters and villages are called.
import ../rules/story { Chapter, Person }
import ../rules/village { Number }

const village_starts = [
  "Alder", "Withy", "Heron", "Otter", "Sallow", "Marl", "Thorn", "Rush", "Elder", "Ash", "Harrow",
]

const village_ends = ["ford", "mere", "wick", "combe", "beck", "holme", "stow"]

// The two lists' sizes have no common factor, so every pair comes up before any repeats.
pub fn of_village(number: Number) -> Text {
  village_starts[(number - 1) % village_starts.size]
    + village_ends[(number - 1) % village_ends.size]
}

pub fn full(person: Person) -> Text { "{person.first_name} {person.surname}" }

pub table of_chapter(chapter: Chapter) -> Str {
  1    => "The First Stone"
  2    => "The Piers"
  3    => "The Arch"
  4    => "The Rain"
  5    => "The Fall"
  else => "The Inquest"
}

pub table of_time(chapter: Chapter) -> Str {
  1    => "March"
  2    => "June"
  3    => "September"
  4    => "the week of the rain"
  5    => "the night it fell"
  else => "December"
}

// Joins words as in "Maren, Bess and Nell".
pub fn in_a_list(words: [Text]) -> Text {
  if words.size < 2 { return words.join("") }
  "{words[..words.size - 1].join(", ")} and {words[words.size - 1]}"
}

expect of_village(1) == "Alderford" and of_village(2) == "Withymere"
expect in_a_list(["a"]) == "a" and in_a_list(["a", "b", "c"]) == "a, b and c"
