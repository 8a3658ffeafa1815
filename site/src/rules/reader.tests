import ./story { Kind, Slant, Source }

fn about(actor: Person, kind: Kind, slant: Slant = :plain, source: Source = :witnessed) -> Passage {
  Passage { scene: Scene { actor, kind }, happened: 1, source, slant }
}

fn Reader.hear(edit self, narrator: Person, passages: [Passage]) {
  @read(Account { chapter: @narrators.size + 1, narrator, passages })
}

fn Reader.feeling(self, person: Person) -> (Int, Int) {
  (@opinion().suspicion(person), @opinion().sympathy(person))
}

test "a new reader suspects nobody and takes no side" {
  expect Reader().opinion().suspect() is none and Reader().opinion().side() is none
}

test "a revelation surprises once, whoever repeats it, and an ordinary scene never does" {
  var reader = Reader()
  reader.hear(:girl, [about(:miller, :cause), about(:reeve, :errand)])
  reader.hear(:reeve, [about(:miller, :cause, slant: :harsh)])
  expect reader.notes.map(note => note.is_surprise) == [true, false, false]
  expect reader.surprises() == 1
  expect reader.feeling(:miller) == (8, -2)
  expect reader.opinion().suspect() == :miller
}

test "hearsay counts for half until a witness confirms it, which is no surprise" {
  var reader = Reader()
  reader.hear(:girl, [about(:miller, :cause, source: :told_by(:reeve))])
  reader.hear(:builder, [about(:miller, :cause, source: :told_by(:girl))])
  expect reader.feeling(:miller) == (4, -1)
  reader.hear(:reeve, [about(:miller, :cause)])
  reader.hear(:reeve, [about(:miller, :cause)])
  expect reader.feeling(:miller) == (8, -2)
  expect reader.notes.map(note => note.reception)
    == [:doubted, :already_known, :confirmed, :already_known]
  expect reader.surprises() == 1
}

test "a confession earns sympathy only if it's news, and a boast earns half" {
  var reader = Reader()
  reader.hear(:builder, [about(:builder, :cause, slant: :own), about(:reeve, :lapse)])
  reader.hear(:reeve, [about(:reeve, :lapse, slant: :own)])
  reader.hear(:girl, [about(:girl, :courage, slant: :own)])
  expect reader.feeling(:builder) == (8, 3)
  expect reader.feeling(:reeve) == (2, -1)
  expect reader.feeling(:girl) == (0, 3)
}

test "a narrator's tone sways the reader twice, and is then seen through" {
  var reader = Reader()
  reader.hear(:girl, [about(:reeve, :omen, slant: :harsh), about(:reeve, :errand, slant: :harsh)])
  expect reader.feeling(:reeve) == (8, -2)
  reader.hear(:girl, [about(:reeve, :amends, slant: :harsh), about(:miller, :errand, slant: :fond)])
  expect reader.feeling(:reeve) == (8, 0)
  expect reader.feeling(:miller) == (3, 1)
}

test "an alibi clears an errand, whichever is read first" {
  var reader = Reader()
  reader.hear(:girl, [about(:reeve, :alibi), about(:miller, :errand)])
  reader.hear(:girl, [about(:reeve, :errand), about(:miller, :alibi)])
  expect reader.feeling(:reeve) == (0, 2) and reader.feeling(:miller) == (0, 2)
  expect reader.opinion_after(1).suspicion(:reeve) == 0
}

test "a faint feeling or a tie decides nothing" {
  var reader = Reader()
  reader.hear(:girl, [about(:reeve, :omen), about(:miller, :kindness)])
  expect reader.opinion().suspect() is none and reader.opinion().side() is none
  reader.hear(:miller, [about(:builder, :errand), about(:ferryman, :errand)])
  expect reader.opinion().suspect() is none and reader.opinion().side() == :miller
}

test "the reader feels nothing about someone whom the book never mentions" (
  accounts: List<Account>,
  stranger: Person,
) {
  var reader = Reader()
  for account in accounts {
    if account.narrator == stranger { continue }
    reader.read(Account {
      ..account,
      passages: account.passages.filter(it => it.scene.actor != stranger),
    })
  }

  expect reader.feeling(stranger) == (0, 0)
  expect reader.opinion().suspect() != stranger and reader.opinion().side() != stranger
}
