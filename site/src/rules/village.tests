import ../fingerprints { fingerprint }

test "a number always gives the same village" (number: Number) {
  expect Village(number) == Village(number)
}

// All that a village holds, a fact to a line.
fn Village.history(self) -> Text {
  var lines: List<Text> = ["{@number}: {@culprit.name} did it, and not {@scapegoat.name}"]
  for person in Person.all {
    loyalty = @loyalty(person)
    lines.push("{person.name} loves {loyalty.loves.name}, and resents {loyalty.resents.name}")
  }

  for event in @events {
    lines.push("{event.chapter}: {event.scene.actor.name} {event.scene.kind.name}")
    for witness in event.witnesses { lines.push("{witness.name} saw it") }
    for told in event.tellings {
      lines.push("{told.teller.name} told {told.listener.name} in {told.chapter}")
    }
  }

  lines.join("\n")
}

// One fingerprint for each thousand villages, as they were first published. A shared link holds
// only a village's number, so if these stop matching, mend the generator and leave them alone.
const published: List<Text> = [
  "b8c5187bc34b", "f50c3a510944", "b290afdd9265", "5d6b20f752dd", "7818c04a514a", "22d13cf04ac1",
  "97c1743c2e2f", "132784aad36f", "1f01b24f3153", "48a378fc8470",
]

test "all 9,999 villages are as they were when their links were first shared" {
  set_time_limit(120s)
  var histories = List.filled(10, Text())
  for number in 1..=9999 { histories[number / 1000].add(Village(number).history()) }
  expect histories.map(text => fingerprint(text)) == published
}

test "anyone may turn out to be the culprit" {
  var culprits = Set<Person>()
  for number in 1..=30 { culprits.add(Village(number).culprit) }
  expect culprits.size == 5
}

test "one thing brought the bridge down, and the scapegoat has an alibi" (number: Number) {
  village = Village(number)
  scenes = village.events.map(event => event.scene)
  expect Set.of(scenes).size == 35 and scenes.size == 35
  expect scenes.filter(scene => scene.kind == :cause).map(scene => scene.actor) == [village.culprit]
  expect scenes.has(Scene { actor: village.scapegoat, kind: :alibi })
  expect not scenes.has(Scene { actor: village.scapegoat, kind: :cover_up })
  expect village.scapegoat != :girl
}

test "someone else sees everything that a person does" (number: Number) {
  for event in Village(number).events {
    expect event.witnesses.any(person => person != event.scene.actor)
  }
}

test "everyone loves one neighbor and resents another" (number: Number, person: Person) {
  village = Village(number)
  slants = Person.all.map(other => village.slant(person, other)).sorted_by(slant => Int(slant))
  expect slants == [:own, :fond, :plain, :plain, :harsh]
}
