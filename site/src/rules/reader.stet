// The reader in the margin. This file knows nothing of villages or events: all that a reader ever
// gets is one printed chapter after another.
import ./opinion { Feeling, Opinion }
import ./story { Account, Chapter, Passage, Person, Scene }

// After this many fond or harsh passages from one narrator, the reader allows for their tone.
const slants_to_see_through = 2

pub type Reception = believed | doubted | confirmed | already_known

// What the reader made of one passage.
pub data Note {
  chapter: Chapter,
  narrator: Person,
  passage: Passage,
  reception: Reception,
  is_surprise: Bool,
  sees_through: Bool,
}

pub type Reader {
  pub readonly narrators: List<Person>,
  pub readonly notes: List<Note>,
  // The reader's opinion at the end of each chapter.
  pub readonly opinions: List<Opinion>,
}
  // A passage is a surprise exactly when it's a revelation that nothing before it disclosed.
  claim every i in 0..@notes.size {
    @notes[i].is_surprise
      == (@notes[i].passage.scene.kind.is_revelation
        and every j in 0..i { @notes[j].passage.scene != @notes[i].passage.scene })
  }
  claim @opinions.size == @narrators.size

pub fn Reader.new() -> Reader { Reader { narrators: [], notes: [], opinions: [] } }

// However the story is told, nobody gets two gasps out of one secret.
pub proof fn never_surprised_twice(reader: Reader, first: Size, second: Size) {
  require first < second < reader.notes.size
  claim if reader.notes[first].is_surprise and reader.notes[second].is_surprise {
    reader.notes[first].passage.scene != reader.notes[second].passage.scene
  }
}

pub fn Reader.read(edit self, account: Account) {
  // The reader makes one note on each passage, and leaves the earlier ones as they were.
  claim @notes.size == old @notes.size + account.passages.size
  claim every i in 0..old @notes.size { @notes[i] == (old @notes)[i] }
  claim every i in 0..account.passages.size {
    @notes[old @notes.size + i].passage == account.passages[i]
  }

  claim every i in old @notes.size..@notes.size {
    @notes[i].narrator == account.narrator and @notes[i].chapter == account.chapter
  }

  claim @notes_on(account.chapter) == old @notes_on(account.chapter) + @notes[old @notes.size..]
  claim every other: Chapter {
    other == account.chapter or @notes_on(other) == (old self).notes_on(other)
  }

  claim @narrators == old @narrators + [account.narrator]
  claim every i in 0..old @opinions.size { @opinions[i] == (old @opinions)[i] }

  var now = @opinion()

  // It's hard to spend a chapter with someone and not warm to them a little.
  now.shift(account.narrator, Feeling { sympathy: 1 })
  for passage in account.passages {
    note = @react(passage, account.narrator, account.chapter)
    now.shift(passage.scene.actor, note.effect())
    @notes.push(note)
  }

  @narrators.push(account.narrator)
  @opinions.push(now)
}

// The notes that the reader would make on a draft, if it were given to them next.
pub fn Reader.would_note(self, draft: Account) -> List<Note> {
  var trial = copy self
  trial.read(draft)
  trial.notes[@notes.size..]
}

pub fn Reader.opinion(self) -> Opinion { @opinion_after(@opinions.size) }

pub fn Reader.opinion_after(self, chapters: Int) -> Opinion {
  if chapters == 0 { Opinion() } else { @opinions[chapters - 1] }
}

pub fn Reader.notes_on(self, chapter: Int) -> List<Note> {
  @notes.filter(note => note.chapter == chapter)
}

pub fn Reader.knows(self, scene: Scene) -> Bool { @notes.any(note => note.passage.scene == scene) }

// Whoever tells that night's chapter opens it with the fall. Until then there's nothing to blame
// anyone for.
pub fn Reader.knows_of_the_fall(self) -> Bool { @narrators.size >= story.night_of_the_fall }

pub fn Reader.first_read(self, scene: Scene) -> Chapter? {
  @notes.first_where(note => note.passage.scene == scene)?.chapter
}

pub fn Reader.believes(self, scene: Scene) -> Bool {
  @notes.any(note => note.passage.scene == scene and is_credible(note.passage))
}

pub fn Reader.surprises(self) -> Int { @notes.count(note => note.is_surprise) }

pub fn Reader.voices(self) -> Int { Person.all.count(person => @narrators.has(person)) }

fn Reader.react(self, passage: Passage, narrator: Person, chapter: Chapter) -> Note {
  is_new = not @knows(passage.scene)
  same_tone =
    @notes.count(note => note.narrator == narrator and note.passage.slant == passage.slant)
  Note {
    chapter,
    narrator,
    passage,
    reception: reception(is_new, @believes(passage.scene), is_credible(passage)),
    is_surprise: is_new and passage.scene.kind.is_revelation,
    sees_through: is_new and passage.slant is :fond | :harsh and same_tone >= slants_to_see_through,
  }
}

// The reader only half believes hearsay, or someone's good word for themselves.
fn is_credible(passage: Passage) -> Bool {
  is_boast = passage.slant == :own and opinion.impact(passage.scene.kind).sympathy > 0
  passage.source == :witnessed and not is_boast
}

table reception(is_new: Bool, was_believed: Bool, is_believable: Bool) -> Reception {
  true  | _     | true  => :believed
  true  | _     | false => :doubted
  false | false | true  => :confirmed
  false | _     | _     => :already_known
}

// How the passage changed the reader's feeling for the person in it.
pub fn Note.effect(self) -> Feeling {
  impact = opinion.impact(@passage.scene.kind)
  tone = if @sees_through { Feeling {} } else { opinion.coloring(@passage) }
  match @reception {
    :believed => impact.plus(tone)
    :doubted => impact.half().plus(tone)
    :confirmed => impact.half()
    :already_known => Feeling {}
  }
}
