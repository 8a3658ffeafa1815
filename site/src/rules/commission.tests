import ./story { Account, Kind, Passage }

// In the first village, the ferryman is the culprit.
fn holds(term: Term, chapters: [(Person, Kind)]) -> Bool {
  term.is_met(Village(1), reader_told(chapters))
}

// The goose girl narrates throughout, with one scene to a chapter.
fn reader_told(chapters: [(Person, Kind)]) -> Reader {
  var reader = Reader()
  for i, (actor, kind) in chapters {
    passage = Passage {
      scene: Scene { actor, kind },
      happened: 1,
      source: :witnessed,
      slant: :plain,
    }

    reader.read(Account { chapter: i + 1, narrator: :girl, passages: [passage] })
  }

  reader
}

test "a twist needs a wrong guess after five chapters, and the cause in the sixth" {
  misled = List.filled(5, (Person.reeve, Kind.errand))
  expect holds(:misled_until_the_inquest, misled)
  expect not holds(:misled_until_the_inquest, misled[..4])
  expect not holds(:misled_until_the_inquest, List.filled(5, (Person.ferryman, Kind.errand)))
  expect not holds(:misled_until_the_inquest, List.filled(5, (Person.reeve, Kind.kindness)))
  expect Commission.twist.is_earned(Village(1), reader_told(misled + [(:ferryman, :cause)]))
  expect not holds(:learns_the_cause_last, List.filled(6, (Person.ferryman, Kind.cause)))
}

test "it's the guess after the fifth chapter that makes a twist, and not the one before" {
  quiet = List.filled(3, (Person.miller, Kind.kindness))
  expect holds(:misled_until_the_inquest, quiet + [(:miller, :kindness), (:reeve, :errand)])
  expect not holds(:misled_until_the_inquest, quiet + [(:reeve, :errand), (:reeve, :alibi)])
}

test "the truth leaves no second suspect" {
  expect holds(:suspects_only_one, [(:ferryman, :cause), (:reeve, :omen)])
  expect not holds(:suspects_only_one, [(:ferryman, :cause), (:reeve, :errand)])
}

test "a lapse isn't the cause" {
  expect holds(:never_learns_the_cause, [(:reeve, :lapse)])
  expect not holds(:believes_the_cause, [(:reeve, :lapse)])
  expect not holds(:never_learns_the_cause, [(:ferryman, :cause)])
  expect holds(:believes_the_cause, [(:ferryman, :cause)])
}

test "caring for four people isn't caring for everyone" {
  heroes = Person.all.map(person => (person, Kind.courage))
  expect holds(:cares_for_everyone, heroes) and not holds(:cares_for_everyone, heroes[1..])
}

test "a commission isn't earned until the book is finished" {
  story_so_far = [
    (Person.builder, Kind.errand),
    (:builder, :courage),
    (:builder, :burden),
    (:builder, :kindness),
    (:reeve, :omen),
    (:reeve, :amends),
  ]
  expect not Commission.mercy.is_earned(Village(1), reader_told(story_so_far[..5]))
  expect Commission.mercy.is_earned(Village(1), reader_told(story_so_far))
}

test "a rumor of the cause spoils a whitewash, but isn't a witness's word" {
  scene = Scene { actor: :ferryman, kind: :cause }
  rumor = Passage { scene, happened: 4, source: :told_by(:builder), slant: :plain }
  var reader = Reader()
  reader.read(Account { chapter: 4, narrator: :girl, passages: [rumor] })
  expect not Term.never_learns_the_cause.is_met(Village(1), reader)
  expect not Term.believes_the_cause.is_met(Village(1), reader)
}
