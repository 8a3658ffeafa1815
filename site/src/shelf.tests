import ./place { Place }

// Few editions win, so the books are drawn from these, for village 1's Nothing but the Truth.
table Book   | told: Str | wins: Bool {
  won        | "bbbbrg"  | true
  won_again  | "bbbbmg"  | true
  lost       | "bbbbrb"  | false
  lost_again | "bfffff"  | false
  half_told  | "bbbbr"   | false
}

fn Book.edition(self) -> Edition { Place.parse("1", "truth", @told, "").edition }

test "whatever is cast, the last winner is listed, and then the last finished book if it lost" (
  old_save: Book?,
  casts: List<Book>,
) {
  village = Village(1)
  var progress = Progress {}, history = List<Book>()
  if old_save is some(book) and book != :half_told {
    progress.finished = book.edition()
    history.push(book)
  }

  for book in casts {
    progress.record(village, :truth, [], book.edition())
    if book != :half_told { history.push(book) }

    var expected = List<Edition>()
    if history.last_where(past => past.wins) is some(winner) { expected.push(winner.edition()) }
    if history.last() is some(last) and not last.wins { expected.push(last.edition()) }
    expect progress.editions(village, :truth) == expected
  }
}
