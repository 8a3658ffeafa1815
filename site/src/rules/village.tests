test "a number always gives the same village" (number: Number) {
  expect Village(number) == Village(number)
}

test "anyone may turn out to be the culprit" {
  var culprits = Set<Person>()
  for number in 1..=30 { culprits.add(Village(number).culprit) }
  expect culprits.size == 5
}

test "one thing brought the bridge down, and the scapegoat has an alibi" (number: Number) {
  village = Village(number)
  scenes = village.events.map(event => event.scene)
  expect Set.of(scenes).size == 35 and scenes.size == 35
  expect scenes.filter(scene => scene.kind == :cause).map(scene => scene.actor) == [village.culprit]
  expect scenes.has(Scene { actor: village.scapegoat, kind: :alibi })
  expect not scenes.has(Scene { actor: village.scapegoat, kind: :cover_up })
  expect village.scapegoat != :girl
}

test "someone else sees everything that a person does" (number: Number) {
  for event in Village(number).events {
    expect event.witnesses.any(person => person != event.scene.actor)
  }
}

test "everyone loves one neighbor and resents another" (number: Number, person: Person) {
  village = Village(number)
  slants = Person.all.map(other => village.slant(person, other)).sorted_by(slant => Int(slant))
  expect slants == [:own, :fond, :plain, :plain, :harsh]
}
