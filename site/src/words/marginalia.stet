// What the reader writes in the margin, and says at the end of a chapter.
import ../rules/reader { Note, Reader }
import ../rules/story { Person, Slant }
import ./script

const confirmations = [
  "So that really happened.",
  "A witness at last. I believe it now.",
  "Then it’s true. I had only half believed it.",
]

const repetitions = [
  "Yes, I read that in chapter",
  "I know this from chapter",
  "Nothing that wasn’t in chapter",
]

const doubts = ["If it’s true.", "Only hearsay, though.", "I’d like it from a witness."]

// The position in the chapter picks among wordings, so that the reader doesn't repeat themselves.
pub fn remark(reader: Reader, note: Note, position: Int) -> Text {
  scene = note.passage.scene
  match note.reception {
    :believed => script.of(scene).note + allowance(note)
    :doubted if note.passage.slant == :own =>
      "{script.of(scene).note} Though I’ve only {note.narrator.first_name}’s word for it."
    :doubted => "{script.of(scene).note} {doubts[position]}{allowance(note)}"
    :confirmed => confirmations[position]
    :already_known => on_repeat(reader, note, position)
  }
}

// A scene that's told again moves nobody, but the reader notices if its tone has changed.
fn on_repeat(reader: Reader, note: Note, position: Int) -> Text {
  scene = note.passage.scene
  first = reader.notes.first_where(earlier => earlier.passage.scene == scene) else note
  name = note.narrator.first_name
  match if first.passage.slant == note.passage.slant { Slant.plain } else { note.passage.slant } {
    :own if scene.kind.is_shameful =>
      "Too late to confess, {name}. I’ve known since chapter {first.chapter}."
    :own => "So that’s how {name} tells it. I had it from {first.narrator.first_name} in chapter {first.chapter}."
    :fond => "I read this in chapter {first.chapter}. How much gentler {name} makes it sound."
    :harsh => "I read this in chapter {first.chapter}, without the vinegar."
    :plain => "{repetitions[position]} {first.chapter}."
  }
}

fn allowance(note: Note) -> Text {
  if not note.sees_through { return "" }
  habit = if note.passage.slant == :fond { "always sticks up for" } else { "has it in for" }
  " (But {note.narrator.first_name} {habit} {note.passage.scene.actor.them}.)"
}

// What a note did to the reader's feelings, as in "Bess: suspicion +4, sympathy −1".
pub fn tally(note: Note) -> Text? {
  effect = note.effect()
  var changes = List<Text>()
  if effect.suspicion != 0 { changes.push("suspicion {signed(effect.suspicion)}") }
  if effect.sympathy != 0 { changes.push("sympathy {signed(effect.sympathy)}") }
  if changes.is_empty() { return none }
  "{note.passage.scene.actor.first_name}: {changes.join(", ")}"
}

pub fn signed(number: Int) -> Text {
  if number > 0 { "+{number}" } else if number < 0 { "−{-number}" } else { "0" }
}

// Where the reader stands after the latest chapter, and whether it changed their mind.
pub fn verdict(reader: Reader) -> Text {
  if reader.narrators.is_empty() {
    return "I know nothing about these people yet. Who’s going to tell me?"
  }

  now = reader.opinion()
  before = reader.opinion_after(reader.narrators.size - 1)
  suspicion = if reader.knows_of_the_fall() {
    guess(before.suspect(), now.suspect())
  } else {
    misgiving(before.suspect(), now.suspect())
  }

  "{suspicion} {allegiance(before.side(), now.side())}"
}

fn misgiving(before: Person?, now: Person?) -> Text {
  match (before, now) {
    (none, none) => "I can’t say who worries me most."
    (some(was), none) => "I’m less sure about {was.first_name} now."
    (none, some(suspect)) => "I have my eye on {suspect.first_name}."
    (some(was), some(suspect)) if was == suspect => "I still have my eye on {suspect.first_name}."
    (some(was), some(suspect)) =>
      "Never mind {was.first_name}. It’s {suspect.first_name} who worries me."
  }
}

fn guess(before: Person?, now: Person?) -> Text {
  match (before, now) {
    (none, none) => "I can’t say who’s to blame."
    (some(was), none) => "I’m no longer sure it was {was.first_name}."
    (none, some(suspect)) => "I have my eye on {suspect.first_name}."
    (some(was), some(suspect)) if was == suspect => "I still think it was {suspect.first_name}."
    (some(was), some(suspect)) => "Not {was.first_name}, then. It was {suspect.first_name}!"
  }
}

fn allegiance(before: Person?, now: Person?) -> Text {
  match (before, now) {
    (none, none) => "I’m not taking sides."
    (some(was), none) => "I was on {was.first_name}’s side, and now I’m torn."
    (none, some(friend)) => "I find I’m on {friend.first_name}’s side."
    (some(was), some(friend)) if was == friend => "I’m standing by {friend.first_name}."
    (some(was), some(friend)) =>
      "Sorry, {was.first_name}: I’ve crossed to {friend.first_name}’s side."
  }
}
