// A list of phrases can't catch every way to put something, so these fingerprints record which
// words have been read against the rules. If one stops matching, read the sentences that changed,
// and copy in the new fingerprint once you can answer no to each of these:
// - Could it be printed of hearsay, and yet say that the narrator was there?
// - Does it know anything from after the first chapter that can print it (see spoilers.tests)?
// - Does it give away a scene other than its own, or make sense only after one?
// - Does it keep its actor from witnessing the other scenes of its chapter?
// - Does the note or the gist have a fact that one of the two tellings lacks?
import ../art/staging
import ../fingerprints { fingerprint }
import ../rules/editing { reader_of, unmarked }
import ../rules/story { Kind, Person, Scene }
import ../rules/village { Village }
import ./marginalia
import ./review
import ./script
import ./voices

fn scenes_of(actor: Person) -> Text {
  var lines = List<Text>()
  for kind in Kind.all {
    words = script.of(Scene { actor, kind })
    for line in [words.gist, words.told, words.own, words.fond, words.harsh, words.note] {
      lines.push(line)
    }
  }

  lines.join("\n")
}

fn voice_of(narrator: Person) -> Text {
  var lines = List.filled_by(6, i => "{voices.opening(narrator, i + 1)}")
  for line in voices.seeing(narrator) { lines.push(line) }
  lines.extend(voices.hearing(narrator, "someone"))
  lines.extend(voices.recalling(narrator, "then"))
  lines.join("\n")
}

test "each person's scenes have been proofread since they last changed" {
  expect Person.all.map(actor => fingerprint(scenes_of(actor)))
    == ["fe1d74fadeea", "380ef178d3da", "cc9d8a9450c6", "1821c1486ed1", "1dc4ceba2eae"]
}

test "each narrator's voice has been proofread since it last changed" {
  expect Person.all.map(narrator => fingerprint(voice_of(narrator)))
    == ["2ae1dd6d35d8", "287ae030263d", "a0d8705e2066", "ca18ab450e77", "07d9422bc770"]
}

test "the handovers' wordings have been proofread since they last changed" {
  wordings = Person.all.map(
    narrator => "{voices.taking_up(narrator)}\n{voices.taking_up_hearsay(narrator, "someone")}"
  )
  expect fingerprint(wordings.join("\n")) == "696155ff0b04"
}

// A prop can give a scene away as surely as a word can.
test "what each scene is drawn with has been checked since it last changed" {
  var settings = Text()
  for actor in Person.all {
    for kind in Kind.all {
      scene = Scene { actor, kind }
      settings.add("{staging.site(scene).name} {staging.prop(scene).name}\n")
    }
  }

  expect fingerprint(settings) == "c26a2fdc015e"
}

test "the reader's phrases, as a thousand books use them, have been proofread since they changed" {
  set_time_limit(120s)
  var said = List<Text>()
  for number in 1..=1000 {
    village = Village(number)
    edition = unmarked(List.filled_by(6, i => Person.all[number * 31 / 5.pow(i) % 5]))
    for chapter in 1..=6 {
      reader = reader_of(village, edition[..chapter])
      for position, note in reader.notes_on(chapter) {
        said.push(marginalia.remark(reader, note, position))
      }

      said.push(marginalia.verdict(reader))
    }

    written = review.by(reader_of(village, edition))
    said.push("{written.headline} {written.paragraphs.join(" ")}")
  }

  expect fingerprint(said.join("\n")) == "4512c8c8e94c"
}
