// Looks for phrases in prose, as whole words, and whatever their case or punctuation.
import ../rules/story { Person }

pub fn words_of(text: Str) -> List<Text> {
  letters = text.lower_ascii().bytes.map(c => if c is 'a'..='z' { c } else { ' ' }).utf8_lossy()
  letters.split(' ').list().filter(word => not word.is_empty()).map(word => "{word}")
}

// Which of the phrases the text has. They're written in lower case, with commas between them.
pub fn found_in(text: Str, phrases: Str) -> List<Text> {
  spaced = " {words_of(text).join(" ")} "
  candidates = phrases.split(',').list().map(phrase => "{phrase.trim()}")
  candidates.filter(phrase => spaced.contains(" {phrase} "))
}

// Whom the text names, by first name, surname or trade.
pub fn people_in(text: Str) -> List<Person> {
  Person.all.filter(person => {
    names = "{person.first_name}, {person.surname}, {person.trade}".lower_ascii()
    not found_in(text, names).is_empty()
  })
}

expect found_in("It FELL, poor fellow. I saw", "fell, low, i saw, poor man") == ["fell", "i saw"]
expect people_in("Nell’s goose bit Mr. Crane, the ferryman said.") == [:reeve, :ferryman, :girl]
