import ./village { Number }

test "the reader gets each chapter just as its narrator tells it" (
  number: Number,
  edition: Edition,
) {
  village = Village(number)
  notes = reader_of(village, edition).notes
  for i, narrator in edition {
    read = notes.filter(note => note.chapter == i + 1).map(note => note.passage)
    expect read == narrate(village, narrator, i + 1).passages
  }
}

test "there are as many surprises as different revelations" (number: Number, edition: Edition) {
  village = Village(number)
  var revelations = Set<story.Scene>()
  for i, narrator in edition {
    for passage in narrate(village, narrator, i + 1).passages {
      if passage.scene.kind is :burden | :cause | :lapse | :alibi | :cover_up {
        revelations.add(passage.scene)
      }
    }
  }

  expect reader_of(village, edition).surprises() == revelations.size
}

test "casting a chapter replaces its narrator or adds the next, and never leaves a gap" {
  expect cast([:girl, :reeve], 1, :miller) == [:miller, :reeve]
  expect cast([:girl, :reeve], 3, :miller) == [:girl, :reeve, :miller]
  expect cast([:girl, :reeve], 4, :miller) == [:girl, :reeve]
}
