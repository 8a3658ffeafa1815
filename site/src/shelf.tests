import ./place { Place }

// Few editions win, so the books are drawn from these, for village 1's Nothing but the Truth.
table Book   | told: Str | wins: Bool {
  won        | "bbbbrg"  | true
  won_again  | "bbbbmg"  | true
  lost       | "bbbbrb"  | false
  lost_again | "bfffff"  | false
  half_told  | "bbbbr"   | false
}

fn Book.edition(self) -> Edition { Place.parse("1", "truth", @told, "").edition }

test "whatever is cast, the last winner is listed, and then the last finished book if it lost" (
  old_save: Book?,
  casts: List<Book>,
) {
  village = Village(1)
  var progress = Progress {}, history = List<Book>()
  if old_save is some(book) and book != :half_told {
    progress.finished = book.edition()
    history.push(book)
  }

  for book in casts {
    progress.record(village, :truth, [], book.edition())
    if book != :half_told { history.push(book) }

    var expected = List<Edition>()
    if history.last_where(past => past.wins) is some(winner) { expected.push(winner.edition()) }
    if history.last() is some(last) and not last.wins { expected.push(last.edition()) }
    expect progress.editions(village, :truth) == expected
  }
}

// These are for village 1's Forgive the Builder.
table Marked  | told: Str | marks: Str | count: Int | wins: Bool {
  clean_win   | "bbbrrb"  | ""         | 0          | true
  one_cut     | "bbbbrb"  | "43"       | 1          | true
  another_cut | "bbbrrb"  | "33"       | 1          | true
  two_cuts    | "bbbbrb"  | "33.43"    | 2          | true
  clean_loss  | "bbbbrb"  | ""         | 0          | false
  questioned  | "bbbbrb"  | "41r"      | 1          | false
  half_told   | "bbbbr"   | "21.41r"   | 2          | false
}

fn Marked.edition(self) -> Edition { Place.parse("1", "mercy", @told, "", marks: @marks).edition }

test "whatever is saved, the last winner with the fewest marks is listed, then the last finished" (
  books: List<Marked>,
) {
  village = Village(1)
  var stored = Saved {}, history = List<Marked>()
  for book in books {
    var progress = stored.progress(village)
    progress.record(village, :mercy, [], book.edition())
    stored = Saved.of(progress)
    expect stored.progress(village) == progress
    if book != :half_told { history.push(book) }

    var expected = List<Edition>()
    fewest = history.filter(past => past.wins).map(past => past.count).min()
    best = history.last_where(past => past.wins and past.count == fewest)
    if best is some(winner) { expected.push(winner.edition()) }
    if history.last() is some(last) and last != best { expected.push(last.edition()) }
    expect progress.editions(village, :mercy) == expected
  }
}

test "a winner whose marks an earlier release has dropped doesn't keep a real one off the list" {
  village = Village(1)
  var progress = Progress { is_earned: true, winner: Marked.clean_loss.edition() }
  progress.record(village, :mercy, [], Marked.two_cuts.edition())
  expect progress.editions(village, :mercy) == [Marked.two_cuts.edition()]
}
