import ../fingerprints { fingerprint }
import ./village { Number }

fn reports(account: Account, actor: Person, kind: Kind) -> Bool {
  account.passages.any(passage => passage.scene == story.Scene { actor, kind })
}

test "everyone has something to tell in every chapter, and says nothing twice in it" (
  number: Number,
) {
  village = Village(number)
  for narrator in Person.all {
    for chapter in 1..=6 {
      scenes = narrate(village, narrator, chapter).passages.map(passage => passage.scene)
      expect 1 <= scenes.size <= 3
      expect Set.of(scenes).size == scenes.size
    }
  }
}

test "a narrator reports only what they saw, or had been told" (
  number: Number,
  narrator: Person,
  chapter: Chapter,
) {
  village = Village(number)
  for passage in narrate(village, narrator, chapter).passages {
    event = village.events.first_where(it => it.scene == passage.scene) else panic("invented")
    expect event.chapter <= chapter
    expect event.witnesses.has(narrator)
      or event.tellings.any(told => told.listener == narrator and told.chapter <= chapter)
  }
}

test "a passage is colored by the narrator's own loyalties" (
  number: Number,
  narrator: Person,
  chapter: Chapter,
) {
  village = Village(number)
  for passage in narrate(village, narrator, chapter).passages {
    expect (passage.slant == :own) == (passage.scene.actor == narrator)
    expect (passage.slant == :fond) == (passage.scene.actor == village.loyalty(narrator).loves)
    expect (passage.slant == :harsh) == (passage.scene.actor == village.loyalty(narrator).resents)
  }
}

test "the culprit and whoever loves them keep quiet until the inquest" (number: Number) {
  village = Village(number)
  culprit = village.culprit
  for narrator in Person.all {
    if village.slant(narrator, culprit) is :plain | :harsh { continue }
    for chapter in 1..=5 {
      expect not reports(narrate(village, narrator, chapter), culprit, :cause)
    }
  }

  expect reports(narrate(village, culprit, 6), culprit, :cause)
}

test "nobody makes excuses for an enemy before the inquest" (number: Number, narrator: Person) {
  village = Village(number)
  enemy = village.loyalty(narrator).resents
  for chapter in 1..=5 {
    account = narrate(village, narrator, chapter)
    expect not reports(account, enemy, :alibi) and not reports(account, enemy, :burden)
  }
}

// The claims don't say which three things a narrator picks, or in what order, but a link relies on
// it.
test "every draft of every village has the passages that it had when links were first shared" {
  set_time_limit(120s)
  var fingerprints = Text()
  for number in 1..=9999 { fingerprints.add(fingerprint(all_drafts(Village(number)))) }
  expect fingerprint(fingerprints) == "2e9e138aca25"
}

fn all_drafts(village: Village) -> Text {
  var drafts = Text()
  for narrator in Person.all {
    for chapter in 1..=6 {
      for passage in narrate(village, narrator, chapter).passages {
        source = if passage.source is :told_by(teller) { teller.name } else { "seen" }
        drafts.add("{passage.scene.actor.name} {passage.scene.kind.name} {source}, ")
      }

      drafts.add("\n")
    }
  }

  drafts
}
