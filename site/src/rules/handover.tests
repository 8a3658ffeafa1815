import ./editing { unmarked }
import ./pencil { Mark }
import ./story { Kind, Person }
import ./village { Number }

// What the last of these chapters takes up.
fn taken_up(number: Number, edition: [Choice]) -> (Person, Kind)? {
  handover =
    try handover_after(Village(number), edition[..edition.size - 1], edition[edition.size - 1])
  (handover.scene.actor, handover.scene.kind)
}

test "only a change of narrator has a handover, on the last passage of the chapter before" {
  expect taken_up(1, unmarked([:builder])) is none
  expect taken_up(1, unmarked([:builder, :builder])) is none
  expect taken_up(1, unmarked([:builder, :miller])) == (:builder, :omen)
}

test "a passage won't do if it's about the new narrator, or if their own chapter prints it" {
  expect taken_up(1, unmarked([:builder, :builder, :miller])) == (:builder, :kindness)
  expect taken_up(1, unmarked([:ferryman, :girl])) == (:builder, :omen)
  expect taken_up(4, unmarked([:builder, :reeve])) is none
}

test "a passage won't do if the new narrator neither saw it nor has been told of it" {
  // Aldous's first chapter ends with Bess's loaves, which Maren and Nell know nothing of.
  expect narration.narrate(Village(1), :reeve, 1).passages.last()?.scene
    == Scene { actor: :miller, kind: :kindness }
  expect taken_up(1, unmarked([:reeve, :girl])) == (:reeve, :omen)
  expect taken_up(1, unmarked([:reeve, :builder])) is none
}

test "a passage won't do if it's a friend's guilt or an enemy's alibi, and the oath is to come" {
  (previous, secret, instead) = each<(Person, Scene, (Person, Kind)?)>(
    (Person.reeve, Scene { actor: :miller, kind: :lapse }, none),
    (Person.miller, Scene { actor: :girl, kind: :alibi }, some((Person.reeve, Kind.errand))),
  )
  village = Village(2)
  expect narration.narrate(village, previous, 4).passages.last()?.scene == secret
  expect village.events.any(it => it.scene == secret and it.source_for(:ferryman, 5) is not none)
  expect taken_up(2, unmarked([:girl, :girl, :girl, previous, :ferryman])) == instead
}

test "a handover follows the marks in the chapter before" {
  var edition = unmarked([:girl, :girl, :miller])
  expect taken_up(1, edition) == (:builder, :burden)
  edition[1].mark = Mark { position: 2 }
  expect taken_up(1, edition) == (:girl, :omen)
  edition[1].mark = Mark { position: 2, about: :reeve }
  expect taken_up(1, edition) == (:reeve, :omen)
}

test "a handover goes by what its own chapter prints, and not by the unmarked draft" {
  var edition = unmarked([:ferryman, :girl])

  // With Nell's own telling of the midwife cut, Jory's is still there to take up.
  edition[1].mark = Mark { position: 0 }
  expect taken_up(1, edition) == (:ferryman, :kindness)

  // Asked about Maren, she tells of the flood mark herself.
  edition[1].mark = Mark { position: 1, about: :builder }
  expect taken_up(1, edition) is none
}

// A slow model of how the narrator knows of a scene that they're willing to speak of.
fn would_cite(scene: Scene, village: Village, narrator: Person, chapter: Chapter) -> Source? {
  loyalty = village.loyalty(narrator)
  is_secret = (scene.actor == loyalty.loves and scene.kind is :cause | :lapse | :cover_up)
    or (scene.actor == loyalty.resents and scene.kind is :burden | :alibi)
  if is_secret and chapter < 6 { return none }
  event = village.events.first_where(it => it.scene == scene) else panic("invented")
  if event.witnesses.has(narrator) { return :witnessed }
  heard = try event.tellings.first_where(told => told.listener == narrator)
  if heard.chapter <= chapter { :told_by(heard.teller) } else { none }
}

test "every handover of a marked book is the one that a slow model finds" (
  number: Number,
  edition: [Choice; 6],
) {
  village = Village(number)
  for chapter in 2..=6 {
    (previous, choice) = (edition[chapter - 2], edition[chapter - 1])
    own = printed(village, choice, chapter).passages.map(passage => passage.scene)
    var expected: Handover? = none
    for passage in printed(village, previous, chapter - 1).passages.reversed() {
      scene = passage.scene
      if previous.narrator == choice.narrator { break }
      if scene.actor == choice.narrator or own.has(scene) { continue }
      source = would_cite(scene, village, choice.narrator, chapter) else continue
      expected = Handover { scene, source }
      break
    }

    expect handover_after(village, edition[..chapter - 1], choice) == expected
  }
}
