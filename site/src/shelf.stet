// What this browser remembers of each commission: whether it was earned, the last book left half
// told, and the last one finished.
import json { Json }
import storage
import ./rules/commission { Commission }
import ./rules/edition { Edition }
import ./rules/story
import ./rules/village { Number, Village }

pub data Progress { is_earned: Bool = false, unfinished: Edition = [], finished: Edition = [] }

// Records that casting a chapter turned one edition into another.
fn Progress.record(edit self, before: Edition, after: Edition, is_earned: Bool) {
  claim @unfinished == after or @finished == after
  claim @is_earned == (old @is_earned or is_earned)

  // A half-told book never displaces a finished one, nor a finished book some other half-told one.
  claim if after.size < story.chapter_count { @finished == old @finished }
  claim if after.size == story.chapter_count and old @unfinished != before {
    @unfinished == old @unfinished
  }

  @is_earned = @is_earned or is_earned
  if after.size < story.chapter_count {
    @unfinished = after
  } else {
    @finished = after
    if @unfinished == before { @unfinished = [] }
  }
}

data Shelf { books: Map<Text, Progress> = Map() }
Shelf is Json

live saved = storage.slot("shelf", Shelf {})

fn label(number: Number, commission: Commission) -> Text { "{number}/{commission.name}" }

pub fn progress(number: Number, commission: Commission) -> Progress {
  @saved.value.books.get(label(number, commission)) else Progress {}
}

// This is called only when the player casts a chapter, so opening a friend's link earns nothing.
pub fn keep(village: Village, commission: Commission, before: Edition, after: Edition) {
  book = label(village.number, commission)
  is_earned = commission.is_earned(village, edition.reader_of(village, after))
  @saved.change(
    shelf => shelf.books.get_or_insert(book, Progress {}).record(before, after, is_earned)
  )
}
