// What this browser remembers of each commission: whether it was earned, the last book left half
// told, the last one finished, and the last one that earned it.
import json { Json }
import storage
import ./rules/commission { Commission }
import ./rules/edition { Edition, Narrators }
import ./rules/story
import ./rules/village { Number, Village }

pub data Progress {
  is_earned: Bool = false,
  unfinished: Edition = [],
  finished: Edition = [],
  winner: Edition = [],
}

// A save from an earlier release has no winner, but its finished book may be one.
fn Progress.last_winner(self, village: Village, commission: Commission) -> Edition {
  if commission.is_earned_by(village, @finished) { @finished } else { @winner }
}

// The books that the title page links to: the winner, and the last one finished if that's another.
fn Progress.editions(self, village: Village, commission: Commission) -> List<Edition> {
  claim every later in 0..result.size { not result[..later].has(result[later]) }
  claim @finished.is_empty() or result.has(@finished)

  var books = List<Edition>()
  winner = @last_winner(village, commission)
  if not winner.is_empty() { books.push(winner) }
  if not @finished.is_empty() and @finished != winner { books.push(@finished) }
  books
}

spec fn Progress.winning_editions(self, village: Village, commission: Commission) -> [Edition] {
  @editions(village, commission).filter(book => commission.is_earned_by(village, book))
}

// Records that casting a chapter turned one edition into another.
fn Progress.record(
  edit self,
  village: Village,
  commission: Commission,
  before: Edition,
  after: Edition,
) {
  spec wins = commission.is_earned_by(village, after)
  claim if after.size < story.chapter_count { @unfinished == after } else { @finished == after }
  claim @is_earned == (old @is_earned or wins)

  // A winning book goes on the title page, and nothing but another takes it off.
  claim if wins { @editions(village, commission) == [after] }
  claim if not wins {
    @winning_editions(village, commission) == (old self).winning_editions(village, commission)
  }

  // A half-told book never displaces a finished one, nor a finished book some other half-told one.
  claim if after.size < story.chapter_count { @finished == old @finished }
  claim if after.size == story.chapter_count and old @unfinished != before {
    @unfinished == old @unfinished
  }

  is_earned = commission.is_earned_by(village, after)
  @is_earned = @is_earned or is_earned
  @winner = if is_earned { after } else { @last_winner(village, commission) }
  if after.size < story.chapter_count {
    @unfinished = after
  } else {
    @finished = after
    if @unfinished == before { @unfinished = [] }
  }
}

// Progress as it's stored.
data Saved {
  is_earned: Bool = false,
  unfinished: Narrators = [],
  finished: Narrators = [],
  winner: Narrators = [],
}

fn Saved.of(progress: Progress) -> Saved {
  Saved {
    is_earned: progress.is_earned,
    unfinished: progress.unfinished.map(choice => choice.narrator),
    finished: progress.finished.map(choice => choice.narrator),
    winner: progress.winner.map(choice => choice.narrator),
  }
}

fn Saved.progress(self) -> Progress {
  Progress {
    is_earned: @is_earned,
    unfinished: edition.unmarked(@unfinished),
    finished: edition.unmarked(@finished),
    winner: edition.unmarked(@winner),
  }
}

data Shelf { books: Map<Text, Saved> = Map() }
Shelf is Json

live saved = storage.slot("shelf", Shelf {})

fn label(number: Number, commission: Commission) -> Text { "{number}/{commission.name}" }

pub fn progress(number: Number, commission: Commission) -> Progress {
  (@saved.value.books.get(label(number, commission)) else Saved {}).progress()
}

pub fn editions(village: Village, commission: Commission) -> List<Edition> {
  progress(village.number, commission).editions(village, commission)
}

// This is called only when the player casts a chapter, so opening a friend's link earns nothing.
pub fn keep(village: Village, commission: Commission, before: Edition, after: Edition) {
  book = label(village.number, commission)
  @saved.change(shelf => {
    var latest = (shelf.books.get(book) else Saved {}).progress()
    latest.record(village, commission, before, after)
    shelf.books[book] = Saved.of(latest)
  })
}
