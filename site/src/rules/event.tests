fn seen_by_the_girl() -> Event { Event(Scene { actor: :miller, kind: :errand }, 3, [:girl]) }

test "the actor and the onlookers know of an event, once it has happened" {
  event = seen_by_the_girl()
  expect event.source_for(:miller, 3) == :witnessed
  expect event.source_for(:girl, 6) == :witnessed
  expect event.source_for(:girl, 2) is none
  expect event.source_for(:reeve, 6) is none
}

test "a listener knows from the chapter in which they're told, and can pass it on" {
  var event = seen_by_the_girl()
  event.tell(Telling { teller: :girl, listener: :reeve, chapter: 4 })
  event.tell(Telling { teller: :reeve, listener: :builder, chapter: 5 })
  expect event.source_for(:reeve, 3) is none
  expect event.source_for(:reeve, 4) == :told_by(:girl)
  expect event.source_for(:builder, 4) is none
  expect event.source_for(:builder, 5) == :told_by(:reeve)
}

test "nobody tells what they don't know yet, or is told what they saw" {
  var event = seen_by_the_girl()
  event.tell(Telling { teller: :reeve, listener: :builder, chapter: 5 })
  event.tell(Telling { teller: :girl, listener: :builder, chapter: 2 })
  event.tell(Telling { teller: :miller, listener: :girl, chapter: 4 })
  expect event.tellings.is_empty()
}
