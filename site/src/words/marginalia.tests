import ../rules/editing { reader_of, unmarked }
import ../rules/pencil { Choice }
import ../rules/story { Account, Kind, Passage, Scene, Source }
import ../rules/village { Number, Village }

// Nell tells something about Bess in chapter 1, and this is the note on hearing it again.
fn second_remark(
  kind: Kind,
  narrator: Person,
  slant: Slant,
  first_source: Source = :witnessed,
) -> Text {
  first = Passage {
    scene: Scene { actor: :miller, kind },
    happened: 1,
    source: first_source,
    slant: :plain,
  }

  var reader = Reader()
  reader.read(Account { chapter: 1, narrator: :girl, passages: [first] })
  reader.read(Account {
    chapter: 2,
    narrator,
    passages: [Passage { ..first, source: :witnessed, slant }],
  })

  remark(reader, reader.notes[1], 0)
}

test "the reader says where they first read a scene, and notices a change of tone" {
  expect second_remark(:omen, :reeve, :plain) == "Yes, I read that in chapter 1."
  expect second_remark(:omen, :reeve, :harsh) == "I read this in chapter 1, without the vinegar."
  expect second_remark(:omen, :reeve, :fond)
    == "I read this in chapter 1. How much gentler Aldous makes it sound."
  expect second_remark(:omen, :miller, :own)
    == "So that’s how Bess tells it. I had it from Nell in chapter 1."
  expect second_remark(:cause, :miller, :own)
    == "Too late to confess, Bess. I’ve known since chapter 1."
}

test "a witness settles what was only hearsay" {
  expect second_remark(:cause, :reeve, :plain, first_source: :told_by(:reeve))
    == "So that really happened."
}

// The finished edition writes every margin from the reader who has read all six chapters.
test "a remark in the finished book is the one that the reader made at the time" (
  number: Number,
  edition: [Choice; 6],
  chapter: story.Chapter,
) {
  village = Village(number)
  finished = reader_of(village, edition)
  at_the_time = reader_of(village, edition[..chapter])
  for position, note in at_the_time.notes_on(chapter) {
    expect remark(finished, note, position) == remark(at_the_time, note, position)
  }
}

test "the reader doesn't say who did it before they've read that anything was done" {
  reader = reader_of(Village(1), unmarked([:builder, :builder, :ferryman, :builder]))
  expect verdict(reader).starts_with("Never mind Maren. It’s Jory who worries me.")
}

test "the note on Aldous's silver doesn't answer a night's errand that the reader never read of" {
  reader = reader_of(Village(2), unmarked([:ferryman, :girl, :builder, :reeve]))
  expect not reader.knows(Scene { actor: :reeve, kind: :errand })
  note = reader.notes.first_where(it => it.passage.scene == Scene { actor: :reeve, kind: :alibi })
    else panic("he tells it in chapter 4")
  expect remark(reader, note, 0).starts_with("His own silver, and not a word to the masons. Well!")
}
