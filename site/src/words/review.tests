import ../rules/editing { reader_of, unmarked }
import ../rules/pencil { Choice }
import ../rules/story { Kind, Scene }
import ../rules/village { Number, Village }

test "a review cites only scenes that the reader has read" (number: Number, edition: [Choice; 6]) {
  reader = reader_of(Village(number), edition)
  text = by(reader).paragraphs.join(" ")
  for actor in Person.all {
    for kind in Kind.all {
      scene = Scene { actor, kind }
      expect reader.knows(scene) or not text.contains(script.of(scene).gist)
      for chapter in 1..=6 {
        expect reader.notes_on(chapter).any(note => note.passage.scene == scene)
          or not text.contains("chapter {chapter}, where we learn that {script.of(scene).gist}")
      }
    }
  }
}

test "a review gives the verdict, the loyalty and the course of the guessing" {
  // The surprises are Bess's grief and Jory's stones, then her alibi, then two cover-ups.
  reader =
    reader_of(Village(1), unmarked([:builder, :builder, :ferryman, :builder, :builder, :ferryman]))
  expect by(reader) == Review {
    stars: 4,
    headline: "Poor Bess. And oh, Jory, how could you?",
    paragraphs: [
      "I hold Jory Pike to blame. What weighed most was chapter 4, where we learn that Jory prised stones out of the pier.",
      "My heart is with Bess Garrow. I keep turning back to chapter 4, where we learn that Bess keeps the wheel turning for a dead man.",
      "It surprised me 5 times. My suspicion fell on Maren, then Jory. I do wonder what Aldous, Bess and Nell would have told me.",
    ],
  }
}

test "a reader can forgive someone for what they never did" {
  reader =
    reader_of(Village(1), unmarked([:builder, :builder, :ferryman, :reeve, :reeve, :builder]))
  expect by(reader).headline == "I blame Maren, and I forgive her"
  expect by(reader).paragraphs[0].contains("Nobody ever quite says what brought the bridge down")
}

test "six surprises earn a star, and a reader who never changes their guess withholds one" {
  written = by(
    reader_of(Village(1), unmarked([:builder, :builder, :builder, :builder, :builder, :ferryman]))
  )
  expect written.paragraphs[2].starts_with(
    "It surprised me 7 times. My suspicion only ever settled on Jory."
  )
  expect written.stars == 4
}

test "a rumor and its confirmation weigh as one scene, which was learned of with the rumor" {
  // Jory's errand adds 2 in chapter 3 and 2 more in chapter 4, and his cover-up adds 3.
  reader = reader_of(Village(1), unmarked([:girl, :girl, :girl, :ferryman, :miller, :miller]))
  expect by(reader).paragraphs[0]
    .contains("What weighed most was chapter 3, where we learn that Jory is under the arch")
}

test "a reader who took a side and gave it up doesn't say that they never loved anyone" {
  reader = reader_of(Village(1), unmarked([:reeve, :ferryman, :girl, :miller, :builder, :builder]))
  expect reader.opinion_after(4).side() == :miller
  expect by(reader).paragraphs[1]
    == "I did start to care, but by the last page I had been talked out of it."
}

test "a reader who is torn between suspects doesn't say that they never had one" {
  reader = reader_of(Village(1), unmarked([:ferryman, :ferryman, :miller, :miller, :reeve, :girl]))
  expect reader.opinion().suspected() == 4
  expect by(reader).paragraphs[2].contains("My suspicion never settled on anyone.")
}

test "however a book ends, its review agrees with its margin" (number: Number, start: [Person; 3]) {
  set_time_limit(120s)
  village = Village(number)
  for code in 0..125 {
    ending = List.filled_by(3, i => Person.all[code / 5.pow(i) % 5])
    reader = reader_of(village, unmarked(start[..] + ending))
    [blame, loyalty, course] = by(reader).paragraphs else panic("a review has three paragraphs")
    expect_weightiest_cited(blame, reader, note => note.effect().suspicion)
    expect_weightiest_cited(loyalty, reader, note => note.effect().sympathy)
    for opinion in reader.opinions {
      if opinion.cared_for() > 0 { expect not loyalty.contains("I never") }
      if opinion.suspected() > 0 { expect not course.contains("I never") }
      if opinion.suspect() is not none { expect not course.contains("never") }
    }
  }
}

// If the text cites a scene, no other of that person's did more, and it's cited where it first
// came.
fn expect_weightiest_cited(text: Str, reader: Reader, weight: fn(Note) -> Int) {
  var totals = Map<Scene, Int>()
  for note in reader.notes { totals.get_or_insert(note.passage.scene, 0) += weight(note) }
  for scene, total in totals {
    if not text.contains("we learn that {script.of(scene).gist}") { continue }
    expect totals.all((other, rival) => other.actor != scene.actor or rival <= total)
    chapter = reader.first_read(scene) else panic("it has a note")
    expect text.contains("chapter {chapter}, where we learn")
  }
}
