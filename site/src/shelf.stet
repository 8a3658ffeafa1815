// What this browser remembers: the commissions that were earned, and the books left half told.
import json { Json }
import storage
import ./rules/commission { Commission }
import ./rules/edition { Edition }
import ./rules/story
import ./rules/village { Number, Village }

pub data Progress { is_earned: Bool = false, unfinished: Edition = [] }

data Shelf { books: Map<Text, Progress> = Map() }
Shelf is Json

live saved = storage.slot("shelf", Shelf {})

fn label(number: Number, commission: Commission) -> Text { "{number}/{commission.name}" }

pub fn progress(number: Number, commission: Commission) -> Progress {
  @saved.value.books.get(label(number, commission)) else Progress {}
}

// This is called only when the player casts a chapter, so opening a friend's link earns nothing.
pub fn keep(village: Village, commission: Commission, narrators: Edition) {
  book = label(village.number, commission)
  is_earned = commission.is_earned(village, edition.reader_of(village, narrators))
  @saved.change(shelf => {
    edit kept = shelf.books.get_or_insert(book, Progress {})
    kept.is_earned = kept.is_earned or is_earned
    kept.unfinished = if narrators.size < story.chapter_count { copy narrators } else { [] }
  })
}
