test "every commission can be earned in the first village" {
  survey = Survey(Village(1))
  for commission in Commission.all { expect survey.ways_to_earn(commission) > 0 }
}

test "the count agrees with reading each edition from the start" {
  set_time_limit(120s)
  village = Village(2)
  var ways = 0
  for code in 0..15_625 {
    narrators = List.filled_by(6, i => Person.all[code / 5.pow(i) % 5])
    opinion = editing.reader_of(village, editing.unmarked(narrators)).opinion()
    if opinion.suspect() == :builder and opinion.side() == :builder { ways += 1 }
  }

  expect Survey(village).ways_to_earn(:mercy) == ways and ways == 807
}

test "following the advice earns any commission in six steps, even after a bad start" {
  village = Village(each(1, 2, 5))
  survey = Survey(village)
  for commission in Commission.all {
    var edition = editing.unmarked([:reeve, :reeve, :reeve])
    for _ in 0..6 {
      advice = survey.advice(commission, edition) else break
      edition = editing.cast(edition, advice.chapter, advice.narrator)
    }

    expect commission.is_earned(village, editing.reader_of(village, edition))
    expect survey.advice(commission, edition) is none
  }
}

test "there's no advice on a commission that can't be earned" {
  survey = Survey(Village(6))
  expect survey.ways_to_earn(:mercy) == 0 and survey.advice(:mercy, []) is none
}

test "with marks, the count and the advice are of the editions that keep them" {
  village = Village(1)
  var marked = editing.unmarked([:builder, :builder, :builder, :builder])
  marked[2].mark = pencil.Mark { position: 2 }
  marked[3].mark = pencil.Mark { position: 0, about: :reeve }
  survey = Survey(village, marked_as: marked)
  readers = List.filled_by(625, code => {
    var edition = copy marked
    for i, chapter in [1, 2, 5, 6] {
      edition = editing.cast(edition, chapter, Person.all[code / 5.pow(i) % 5])
    }

    editing.reader_of(village, edition)
  })

  for commission in Commission.all {
    ways = readers.count(reader => commission.is_earned(village, reader))
    expect survey.ways_to_earn(commission) == ways

    var edition = copy marked
    for _ in 0..4 {
      advice = survey.advice(commission, edition) else break
      edition = editing.cast(edition, advice.chapter, advice.narrator)
    }

    expect edition[2..4] == marked[2..] and commission.is_earned_by(village, edition) == (ways > 0)
  }
}
