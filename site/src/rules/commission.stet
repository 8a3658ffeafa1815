// The responses that a player can set out to earn from the reader.
import ./editing { Edition }
import ./pencil { Choice, printed }
import ./reader { Reader }
import ./story { Person, Scene }
import ./village { Village }

pub type Commission = mercy | truth | twist | whitewash | elegy | sensation

pub type Term =
  | blames(Person)
  | sides_with(Person)
  | believes_the_cause
  | never_learns_the_cause
  | misled_until_the_inquest
  | learns_the_cause_last
  | blames_the_culprit
  | suspects_only_one
  | cares_for_everyone
  | hears_every_voice
  | is_surprised(times: Int)

// What the player is shown beside a term.
pub type Tick = met | unmet | undecided

pub fn Commission.terms(self, village: Village) -> List<Term> {
  match self {
    :mercy => [:blames(:builder), :sides_with(:builder)]
    :truth => [:believes_the_cause, :blames_the_culprit, :suspects_only_one]
    :twist => [:misled_until_the_inquest, :learns_the_cause_last, :blames_the_culprit]
    :whitewash => [:blames(village.scapegoat), :never_learns_the_cause]
    :elegy => [:believes_the_cause, :cares_for_everyone]
    :sensation => [:is_surprised(7), :hears_every_voice]
  }
}

pub fn Commission.is_earned(self, village: Village, reader: Reader) -> Bool {
  reader.narrators.size == story.chapter_count
    and @terms(village).all(term => term.is_met(village, reader))
}

pub fn Commission.is_earned_by(self, village: Village, edition: Edition) -> Bool {
  @is_earned(village, editing.reader_of(village, edition))
}

pub fn Term.tick(self, village: Village, reader: Reader) -> Tick {
  // Just two terms wait, and only until the edition is finished. The 6 is written out, so that the
  // proof fails if chapter_count is wrong.
  claim (result == :undecided)
    == (self is :blames_the_culprit | :misled_until_the_inquest and reader.narrators.size < 6)
  claim result == :undecided or (result == :met) == @is_met(village, reader)

  // A suspect who is only watched isn't blamed. The 5 is written out, so that the proof fails if
  // night_of_the_fall is too early.
  claim if self is :blames(_) and reader.narrators.size < 5 { result == :unmet }

  // These two hold the reader's guess up against the culprit, so either answer is a clue.
  is_a_clue = self is :blames_the_culprit | :misled_until_the_inquest
  if is_a_clue and reader.narrators.size < story.chapter_count { return :undecided }
  if @is_met(village, reader) { :met } else { :unmet }
}

// Until an edition is finished, its ticks say nothing that its chapters haven't: two villages whose
// chapters read alike get the same tick for a term, whoever is really to blame in each.
pub proof fn ticks_keep_the_secret(term: Term, one: Village, other: Village, edition: [Choice]) {
  require edition.size < story.chapter_count
  require every i in 0..edition.size {
    printed(one, edition[i], i + 1) == printed(other, edition[i], i + 1)
  }

  claim term.tick(one, editing.reader_of(one, edition))
    == term.tick(other, editing.reader_of(other, edition))

  editing.no_reading_between_the_lines(one, edition, other, edition)
}

// Whether the term holds of the reader as they are now.
pub fn Term.is_met(self, village: Village, reader: Reader) -> Bool {
  cause = Scene { actor: village.culprit, kind: :cause }
  match self {
    :blames(person) => reader.knows_of_the_fall() and reader.opinion().suspect() == person
    :sides_with(person) => reader.opinion().side() == person
    :believes_the_cause => reader.believes(cause)
    :never_learns_the_cause => not reader.knows(cause)
    :misled_until_the_inquest => was_misled(reader, village.culprit)
    :learns_the_cause_last => reader.first_read(cause) == story.inquest
    :blames_the_culprit => reader.opinion().suspect() == village.culprit
    :suspects_only_one => reader.opinion().suspected() == 1
    :cares_for_everyone => reader.opinion().cared_for() == Person.all.size
    :hears_every_voice => reader.voices() == Person.all.size
    :is_surprised(times) => reader.surprises() >= times
  }
}

fn was_misled(reader: Reader, culprit: Person) -> Bool {
  reader.narrators.size >= story.night_of_the_fall
    and reader.opinion_after(story.night_of_the_fall).suspect() is some(suspect)
    and suspect != culprit
}
