// The reader's review. It's written from the reader alone, so it can be quite wrong.
import ../rules/reader { Note, Reader }
import ../rules/story { Person }
import ./names
import ./script

pub data Review { stars: Int, headline: Text, paragraphs: List<Text> }

pub fn by(reader: Reader) -> Review {
  Review {
    stars: stars(reader),
    headline: headline(reader),
    paragraphs: [
      on_blame(reader),
      on_loyalty(reader),
      "{on_surprises(reader)} {on_guessing(reader)} {on_voices(reader)}",
    ],
  }
}

// An edition is named for whoever won the reader over.
pub fn book_title(reader: Reader) -> Text {
  friend = reader.opinion().side() else return "Nobody’s Side"
  "{friend.first_name}’s Side"
}

// The reader likes to be surprised, to change their mind, and to come to care for someone.
fn stars(reader: Reader) -> Int {
  pleasures = [
    reader.surprises() >= 3,
    reader.surprises() >= 6,
    guesses(reader).size > 1,
    reader.opinion().cared_for() > 0,
  ]
  1 + pleasures.count(had => had)
}

fn headline(reader: Reader) -> Text {
  opinion = reader.opinion()
  match (opinion.suspect(), opinion.side()) {
    (some(suspect), some(friend)) if suspect == friend =>
      "I blame {suspect.first_name}, and I forgive {suspect.them}"
    _ if opinion.cared_for() == Person.all.size => "There is no one here to hate"
    (some(suspect), _) if reader.opinion_after(story.night_of_the_fall).suspect() != suspect =>
      "So it was {suspect.first_name} all along"
    (some(suspect), some(friend)) =>
      "Poor {friend.first_name}. And oh, {suspect.first_name}, how could you?"
    (some(suspect), none) => "The case against {names.full(suspect)}"
    (none, some(friend)) => "No verdict, but I won’t forget {friend.first_name}"
    (none, none) => "I am still standing in the river"
  }
}

fn on_blame(reader: Reader) -> Text {
  cause = reader.notes.first_where(note => note.passage.scene.kind == :cause)
  some(suspect) = reader.opinion().suspect()
    else return "I closed the book unable to lay the bridge at any one door."

  proof = weightiest(reader, suspect, note => note.effect().suspicion)
    else panic("suspicion comes only from notes")
  verdict = "I hold {names.full(suspect)} to blame. What weighed most was {citation(proof)}."
  match cause?.passage.scene {
    none =>
      "{verdict} Nobody ever quite says what brought the bridge down, but I can read between lines."
    some(scene) if scene.actor != suspect =>
      "{verdict} Yes, I read that {script.of(scene).gist}. Somehow it isn’t what stayed with me."
    some(scene) if not reader.believes(scene) =>
      "{verdict} The worst of it is only hearsay, but it fits."
    some(_) => verdict
  }
}

fn on_loyalty(reader: Reader) -> Text {
  some(friend) = reader.opinion().side() else {
    if reader.opinion().cared_for() > 0 {
      return "Don’t ask me whose side I’m on. I have tried to choose, and I can’t."
    }

    if reader.opinions.any(opinion => opinion.cared_for() > 0) {
      return "I did start to care, but by the last page I had been talked out of it."
    }

    return "I never came to love any of them, and I did try."
  }

  stand = if reader.opinion().suspect() == friend {
    "And yet I would cross any river to sit beside {friend.them}."
  } else {
    "My heart is with {names.full(friend)}."
  }

  reason = weightiest(reader, friend, note => note.effect().sympathy)
    else return "{stand} Perhaps it’s only that I got used to the voice."
  "{stand} I keep turning back to {citation(reason)}."
}

fn on_surprises(reader: Reader) -> Text {
  match reader.surprises() {
    0 => "Nothing in it surprised me."
    1 => "It surprised me once."
    2 => "It surprised me twice."
    times => "It surprised me {times} times."
  }
}

fn on_guessing(reader: Reader) -> Text {
  match guesses(reader).map(person => "{person.first_name}") {
    [] => "My suspicion never settled on anyone."
    [only] => "My suspicion only ever settled on {only}."
    suspects => "My suspicion fell on {suspects.join(", then ")}."
  }
}

fn on_voices(reader: Reader) -> Text {
  silent = Person.all.filter(person => not reader.narrators.has(person))
  if silent.is_empty() {
    return "Everyone gets a say, which is more than most villages manage."
  }

  "I do wonder what {names.in_a_list(silent.map(person => "{person.first_name}"))} would have told me."
}

// The reader's suspects, in the order that they came to be blamed.
fn guesses(reader: Reader) -> List<Person> {
  var suspects = List<Person>()
  for opinion in reader.opinions {
    if opinion.suspect() is some(suspect) and suspects.last() != suspect { suspects.push(suspect) }
  }

  suspects
}

// The first note on whichever of the person's scenes did most, over all its tellings.
fn weightiest(reader: Reader, person: Person, weight: fn(Note) -> Int) -> Note? {
  notes = reader.notes.filter(note => note.passage.scene.actor == person)
  totals = notes.map(note => {
    notes.filter(other => other.passage.scene == note.passage.scene).sum(other => weight(other))
  })

  most = try totals.filter(total => total > 0).max()
  notes[try totals.find(most)]
}

fn citation(note: Note) -> Text {
  "chapter {note.chapter}, where we learn that {script.of(note.passage.scene).gist}"
}
