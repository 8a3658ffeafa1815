import ../fingerprints { fingerprint }
import ./village { Number }

fn reports(account: Account, actor: Person, kind: Kind) -> Bool {
  account.passages.any(passage => passage.scene == story.Scene { actor, kind })
}

test "everyone has something to tell in every chapter, and says nothing twice in it" (
  number: Number,
) {
  village = Village(number)
  for narrator in Person.all {
    for chapter in 1..=6 {
      scenes = narrate(village, narrator, chapter).passages.map(passage => passage.scene)
      expect 1 <= scenes.size <= 3
      expect Set.of(scenes).size == scenes.size
    }
  }
}

test "a narrator reports only what they saw, or had been told" (
  number: Number,
  narrator: Person,
  chapter: Chapter,
) {
  village = Village(number)
  for passage in narrate(village, narrator, chapter).passages {
    event = village.events.first_where(it => it.scene == passage.scene) else panic("invented")
    expect event.chapter <= chapter
    expect event.witnesses.has(narrator)
      or event.tellings.any(told => told.listener == narrator and told.chapter <= chapter)
  }
}

test "a passage is colored by the narrator's own loyalties" (
  number: Number,
  narrator: Person,
  chapter: Chapter,
) {
  village = Village(number)
  for passage in narrate(village, narrator, chapter).passages {
    expect (passage.slant == :own) == (passage.scene.actor == narrator)
    expect (passage.slant == :fond) == (passage.scene.actor == village.loyalty(narrator).loves)
    expect (passage.slant == :harsh) == (passage.scene.actor == village.loyalty(narrator).resents)
  }
}

test "the culprit and whoever loves them keep quiet until the inquest" (number: Number) {
  village = Village(number)
  culprit = village.culprit
  for narrator in Person.all {
    if village.slant(narrator, culprit) is :plain | :harsh { continue }
    for chapter in 1..=5 {
      expect not reports(narrate(village, narrator, chapter), culprit, :cause)
    }
  }

  expect reports(narrate(village, culprit, 6), culprit, :cause)
}

test "nobody makes excuses for an enemy before the inquest" (number: Number, narrator: Person) {
  village = Village(number)
  enemy = village.loyalty(narrator).resents
  for chapter in 1..=5 {
    account = narrate(village, narrator, chapter)
    expect not reports(account, enemy, :alibi) and not reports(account, enemy, :burden)
  }
}

test "asked about Aldous, Maren tells of the chest, and asked about herself, not of her lapse" {
  expect answer(Village(1), :builder, 4, :reeve) == Passage {
    scene: Scene { actor: :reeve, kind: :errand },
    happened: 3,
    source: :witnessed,
    slant: :harsh,
  }

  expect Village(1).events.any(event => event.scene == Scene { actor: :builder, kind: :lapse })
  expect answer(Village(1), :builder, 4, :builder)?.scene
    == Scene { actor: :builder, kind: :errand }
}

test "there's no answer from a narrator who is hiding something, or from one who knows no more" {
  village = Village(6)
  lapse = village.events.first_where(event => event.scene == Scene { actor: :reeve, kind: :lapse })
  expect lapse?.source_for(:miller, 4) is not none
  expect answer(village, :miller, 4, :reeve) is none and answer(village, :miller, 4, :girl) is none
}

// A slow model of what a narrator would tell, most pressing first. Ties go in the village's order.
fn on_their_mind(village: Village, narrator: Person, chapter: Chapter) -> List<Scene> {
  loyalty = village.loyalty(narrator)
  var scenes = List<Scene>()
  for urgency in reverse 0..=15 {
    for event in village.events {
      heard = event.tellings.first_where(told => told.listener == narrator)?.chapter
      learned = if event.witnesses.has(narrator) { event.chapter } else { heard else continue }
      actor = event.scene.actor
      (is_own, is_friend, is_enemy) =
        (actor == narrator, actor == loyalty.loves, actor == loyalty.resents)
      (weight, is_secret) = match event.scene.kind {
        :cause => (9, is_own or is_friend)
        :lapse | :cover_up => (6, is_own or is_friend)
        :burden => (5, is_own or is_enemy)
        :alibi => (5, is_enemy)
        :omen | :kindness => (2, false)
        else => (4, false)
      }

      if learned > chapter or (is_secret and chapter < 6) { continue }
      news = if is_secret or learned == chapter { 5 } else { 0 }
      feeling = if is_own or is_friend or is_enemy { 1 } else { 0 }
      if weight + news + feeling == urgency { scenes.push(event.scene) }
    }
  }

  scenes
}

test "an answer is the most pressing thing about that person that the draft had no room for" (
  number: Number,
  narrator: Person,
  chapter: Chapter,
) {
  village = Village(number)
  scenes = on_their_mind(village, narrator, chapter)
  drafted = narrate(village, narrator, chapter).passages.map(passage => passage.scene)
  expect drafted.reversed() == scenes[..min(3, scenes.size)]
  for about in Person.all {
    expect answer(village, narrator, chapter, about)?.scene
      == scenes[drafted.size..].first_where(scene => scene.actor == about)
  }
}

// The claims don't say which three things a narrator picks, or in what order, but a link relies on
// it.
test "every draft of every village has the passages that it had when links were first shared" {
  set_time_limit(120s)
  var fingerprints = Text()
  for number in 1..=9999 { fingerprints.add(fingerprint(all_drafts(Village(number)))) }
  expect fingerprint(fingerprints) == "2e9e138aca25"
}

fn all_drafts(village: Village) -> Text {
  var drafts = Text()
  for narrator in Person.all {
    for chapter in 1..=6 {
      for passage in narrate(village, narrator, chapter).passages {
        source = if passage.source is :told_by(teller) { teller.name } else { "seen" }
        drafts.add("{passage.scene.actor.name} {passage.scene.kind.name} {source}, ")
      }

      drafts.add("\n")
    }
  }

  drafts
}
