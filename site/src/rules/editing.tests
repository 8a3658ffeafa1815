import ./village { Number }

test "the reader gets each chapter just as it's printed" (number: Number, edition: Edition) {
  village = Village(number)
  notes = reader_of(village, edition).notes
  for i, choice in edition {
    read = notes.filter(note => note.chapter == i + 1).map(note => note.passage)
    expect read == printed(village, choice, i + 1).passages
  }
}

test "there are as many surprises as different revelations" (number: Number, edition: Edition) {
  village = Village(number)
  var revelations = Set<story.Scene>()
  for i, choice in edition {
    for passage in printed(village, choice, i + 1).passages {
      if passage.scene.kind is :burden | :cause | :lapse | :alibi | :cover_up {
        revelations.add(passage.scene)
      }
    }
  }

  expect reader_of(village, edition).surprises() == revelations.size
}

test "casting a chapter replaces its narrator or adds the next, and never leaves a gap" {
  two = unmarked([:girl, :reeve])
  expect cast(two, 1, :miller) == unmarked([:miller, :reeve])
  expect cast(two, 3, :miller) == unmarked([:girl, :reeve, :miller])
  expect cast(two, 4, :miller) == two
}

test "a secret that's cut from one chapter is a surprise in the next that tells it" {
  wheel = Scene { actor: :miller, kind: :burden }
  var edition = unmarked([:builder, :builder, :builder, :builder])
  expect not reader_of(Village(1), edition).notes_on(4)[0].is_surprise
  edition[2].mark = pencil.Mark { position: 2 }
  reader = reader_of(Village(1), edition)
  expect reader.first_read(wheel) == 4 and reader.notes_on(4)[0].is_surprise
}
