// What this browser remembers of each commission: whether it was earned, the last book left half
// told, the last one finished, and the last one that earned it with the fewest marks.
import json { Json }
import storage
import ./place { parse_marks, write_marks }
import ./rules/commission { Commission }
import ./rules/editing { Edition, Narrators, mark_count }
import ./rules/story
import ./rules/village { Number, Village }

pub data Progress {
  is_earned: Bool = false,
  unfinished: Edition = [],
  finished: Edition = [],
  winner: Edition = [],
}

// Whether the book wins, and the one that it would replace isn't a winner with fewer marks.
fn displaces(book: Edition, held: Edition, village: Village, commission: Commission) -> Bool {
  commission.is_earned_by(village, book)
    and (mark_count(book) <= mark_count(held) or not commission.is_earned_by(village, held))
}

// A save from an earlier release has no winner, but its finished book may be one.
fn Progress.best_winner(self, village: Village, commission: Commission) -> Edition {
  if displaces(@finished, @winner, village, commission) { @finished } else { @winner }
}

// The books that the title page links to: the winner, and the last one finished if that's another.
fn Progress.editions(self, village: Village, commission: Commission) -> List<Edition> {
  claim every later in 0..result.size { not result[..later].has(result[later]) }
  claim @finished.is_empty() or result.has(@finished)

  var books = List<Edition>()
  winner = @best_winner(village, commission)
  if not winner.is_empty() { books.push(winner) }
  if not @finished.is_empty() and @finished != winner { books.push(@finished) }
  books
}

spec fn Progress.first_winner(self, village: Village, commission: Commission) -> Edition? {
  @editions(village, commission).first_where(book => commission.is_earned_by(village, book))
}

// If any listed book wins, the best winner does, and it comes first.
proof fn best_comes_first(progress: Progress, village: Village, commission: Commission) {
  spec best = progress.best_winner(village, commission)
  claim if commission.is_earned_by(village, best) {
    progress.first_winner(village, commission) == some(best)
  } else {
    progress.first_winner(village, commission) is none
  }

  claim every book in progress.editions(village, commission) {
    if commission.is_earned_by(village, book) {
      commission.is_earned_by(village, best) and mark_count(best) <= mark_count(book)
    }
  }
}

// Records that a cast or a mark turned one edition into another.
fn Progress.record(
  edit self,
  village: Village,
  commission: Commission,
  before: Edition,
  after: Edition,
) {
  spec wins = commission.is_earned_by(village, after)
  claim if after.size < story.chapter_count { @unfinished == after } else { @finished == after }
  claim @is_earned == (old @is_earned or wins)

  // A winning book goes on the title page, by itself unless a winner with fewer marks is there.
  spec held = (old self).first_winner(village, commission)
  claim if wins {
    if held is some(book) and mark_count(book) < mark_count(after) {
      @editions(village, commission) == [book, after]
    } else {
      @editions(village, commission) == [after]
    }
  }

  // Nothing but another winner takes that first winner off, or puts one there.
  claim if not wins { @first_winner(village, commission) == held }

  // Nobody loses their cleanest win by trying out the pencil.
  claim every book in (old self).editions(village, commission) {
    if commission.is_earned_by(village, book) {
      @first_winner(village, commission) is some(kept) and mark_count(kept) <= mark_count(book)
    }
  }

  // A half-told book never displaces a finished one, nor a finished book some other half-told one.
  claim if after.size < story.chapter_count { @finished == old @finished }
  claim if after.size == story.chapter_count and old @unfinished != before {
    @unfinished == old @unfinished
  }

  proof best_comes_first(self, village, commission)
  @is_earned = @is_earned or commission.is_earned_by(village, after)
  best = @best_winner(village, commission)
  @winner = if displaces(after, best, village, commission) { after } else { best }
  if after.size < story.chapter_count {
    @unfinished = after
  } else {
    @finished = after
    if @unfinished == before { @unfinished = [] }
  }

  prove @best_winner(village, commission) == @winner
  proof best_comes_first(self, village, commission)
}

// Progress as it's stored. The marks are written as in an address, and have fields of their own so
// that a tab with an earlier release can still read the rest.
data Saved {
  is_earned: Bool = false,
  unfinished: Narrators = [],
  finished: Narrators = [],
  winner: Narrators = [],
  unfinished_marks: Text = "",
  finished_marks: Text = "",
  winner_marks: Text = "",
}

fn Saved.of(progress: Progress) -> Saved {
  Saved {
    is_earned: progress.is_earned,
    unfinished: progress.unfinished.map(choice => choice.narrator),
    finished: progress.finished.map(choice => choice.narrator),
    winner: progress.winner.map(choice => choice.narrator),
    unfinished_marks: write_marks(progress.unfinished),
    finished_marks: write_marks(progress.finished),
    winner_marks: write_marks(progress.winner),
  }
}

fn Saved.progress(self, village: Village) -> Progress {
  Progress {
    is_earned: @is_earned,
    unfinished: parse_marks(@unfinished_marks, village, @unfinished),
    finished: parse_marks(@finished_marks, village, @finished),
    winner: parse_marks(@winner_marks, village, @winner),
  }
}

data Shelf { books: Map<Text, Saved> = Map() }
Shelf is Json

live saved = storage.slot("shelf", Shelf {})

fn label(number: Number, commission: Commission) -> Text { "{number}/{commission.name}" }

pub fn progress(village: Village, commission: Commission) -> Progress {
  (@saved.value.books.get(label(village.number, commission)) else Saved {}).progress(village)
}

pub fn editions(village: Village, commission: Commission) -> List<Edition> {
  progress(village, commission).editions(village, commission)
}

// This is called only when the player changes a book, so opening a friend's link earns nothing.
pub fn keep(village: Village, commission: Commission, before: Edition, after: Edition) {
  book = label(village.number, commission)
  @saved.change(shelf => {
    var latest = (shelf.books.get(book) else Saved {}).progress(village)
    latest.record(village, commission, before, after)
    shelf.books[book] = Saved.of(latest)
  })
}
