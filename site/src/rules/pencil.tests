import ./story { Kind }
import ./village { Number }

// What Maren's fourth chapter of village 1 tells of.
fn the_rain(mark: Mark?) -> List<(Person, Kind)> {
  passages = printed(Village(1), Choice { narrator: :builder, mark }, 4).passages
  passages.map(passage => (passage.scene.actor, passage.scene.kind))
}

test "a cut closes up the chapter, and an answer takes the struck passage's place" {
  expect the_rain(none) == [(:miller, :burden), (:miller, :kindness), (:ferryman, :cause)]
  expect the_rain(Mark { position: 0 }) == [(:miller, :kindness), (:ferryman, :cause)]
  expect the_rain(Mark { position: 2 }) == [(:miller, :burden), (:miller, :kindness)]
  expect the_rain(Mark { position: 1, about: :reeve })
    == [(:miller, :burden), (:reeve, :errand), (:ferryman, :cause)]
}

test "a chapter's only passage can't be struck, and nor can one that isn't there" {
  village = Village(3)
  draft = narrate(village, :reeve, 1)
  expect draft.passages.size == 1
  expect printed(village, Choice { narrator: :reeve, mark: Mark { position: 0 } }, 1) == draft

  short = narrate(Village(1), :builder, 1)
  expect short.passages.size == 2
  expect printed(Village(1), Choice { narrator: :builder, mark: Mark { position: 2 } }, 1) == short
}

test "no mark leaves the struck scene in its chapter, or tells a scene twice there" (
  number: Number,
  narrator: Person,
  chapter: Chapter,
  about: Person?,
) {
  village = Village(number)
  draft = narrate(village, narrator, chapter)
  for position, struck in draft.passages {
    marked = printed(village, Choice { narrator, mark: Mark { position, about } }, chapter)
    scenes = marked.passages.map(passage => passage.scene)
    expect scenes.has(struck.scene) == (draft.passages.size == 1)
    expect Set.of(scenes).size == scenes.size
  }
}
