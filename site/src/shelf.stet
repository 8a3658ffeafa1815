// What this browser remembers of each commission: whether it was earned, the last edition left half
// told, the last one finished, and the last one that earned it with the fewest marks.
import json { Json }
import storage
import ./notation { parse_marks, write_marks }
import ./rules/commission { Commission }
import ./rules/editing { Edition, Narrators, mark_count }
import ./rules/story
import ./rules/village { Village }

pub data Progress {
  is_earned: Bool = false,
  unfinished: Edition = [],
  finished: Edition = [],
  winner: Edition = [],
}

// Whether the edition wins, and the one that it would replace isn't a winner with fewer marks.
fn displaces(edition: Edition, held: Edition, village: Village, commission: Commission) -> Bool {
  commission.is_earned_by(village, edition)
    and (mark_count(edition) <= mark_count(held) or not commission.is_earned_by(village, held))
}

// The finished edition may be a better winner than the one that's held, for the reasons at `Save`.
fn Progress.best_winner(self, village: Village, commission: Commission) -> Edition {
  if displaces(@finished, @winner, village, commission) { @finished } else { @winner }
}

// What the title page links to: the winner, and the last edition finished if that's another.
fn Progress.editions(self, village: Village, commission: Commission) -> List<Edition> {
  claim every later in 0..result.size { not result[..later].has(result[later]) }
  claim @finished.is_empty() or result.has(@finished)

  var listed = List<Edition>()
  winner = @best_winner(village, commission)
  if not winner.is_empty() { listed.push(winner) }
  if not @finished.is_empty() and @finished != winner { listed.push(@finished) }
  listed
}

spec fn Progress.first_winner(self, village: Village, commission: Commission) -> Edition? {
  @editions(village, commission).first_where(edition => commission.is_earned_by(village, edition))
}

// If any listed edition wins, the best winner does, and it comes first.
proof fn best_comes_first(progress: Progress, village: Village, commission: Commission) {
  spec best = progress.best_winner(village, commission)
  claim if commission.is_earned_by(village, best) {
    progress.first_winner(village, commission) == some(best)
  } else {
    progress.first_winner(village, commission) is none
  }

  claim every edition in progress.editions(village, commission) {
    if commission.is_earned_by(village, edition) {
      commission.is_earned_by(village, best) and mark_count(best) <= mark_count(edition)
    }
  }
}

// Records that a cast or a mark turned one edition into another.
fn Progress.record(
  edit self,
  village: Village,
  commission: Commission,
  before: Edition,
  after: Edition,
) {
  spec wins = commission.is_earned_by(village, after)
  claim if after.size < story.chapter_count { @unfinished == after } else { @finished == after }
  claim @is_earned == (old @is_earned or wins)

  // A winning edition goes on the title page, by itself unless a winner with fewer marks is there.
  spec held = (old self).first_winner(village, commission)
  claim if wins {
    if held is some(edition) and mark_count(edition) < mark_count(after) {
      @editions(village, commission) == [edition, after]
    } else {
      @editions(village, commission) == [after]
    }
  }

  // Nothing but another winner takes that first winner off, or puts one there.
  claim if not wins { @first_winner(village, commission) == held }

  // Nobody loses their cleanest win by trying out the pencil.
  claim every edition in (old self).editions(village, commission) {
    if commission.is_earned_by(village, edition) {
      @first_winner(village, commission) is some(kept) and mark_count(kept) <= mark_count(edition)
    }
  }

  // A half-told edition never displaces a finished one, nor a finished one some other bookmark.
  claim if after.size < story.chapter_count { @finished == old @finished }
  claim if after.size == story.chapter_count and old @unfinished != before {
    @unfinished == old @unfinished
  }

  proof best_comes_first(self, village, commission)
  @is_earned = @is_earned or commission.is_earned_by(village, after)
  best = @best_winner(village, commission)
  @winner = if displaces(after, best, village, commission) { after } else { best }
  if after.size < story.chapter_count {
    @unfinished = after
  } else {
    @finished = after
    if @unfinished == before { @unfinished = [] }
  }

  prove @best_winner(village, commission) == @winner
  proof best_comes_first(self, village, commission)
}

// Progress as it's stored. There are four forms of save, and each added fields to the one before.
// All of them still open, since a field that's missing is read as empty.
//
// 1. The first has is_earned and unfinished. Its seal and its bookmark show, with nothing to list.
// 2. The second adds finished. It has no winner, so `best_winner` tries the finished edition.
// 3. The third adds winner. It's from before the pencil, so its editions are rightly unmarked.
// 4. Today's adds the marks, written by notation.stet. They have fields of their own, so that a tab
//    from before the pencil can still read the rest.
//
// Such a tab writes the third form back, which drops the marks, and may leave a winner that no
// longer wins. So `displaces` judges the held winner afresh.
data Save {
  is_earned: Bool = false,
  unfinished: Narrators = [],
  finished: Narrators = [],
  winner: Narrators = [],
  unfinished_marks: Text = "",
  finished_marks: Text = "",
  winner_marks: Text = "",
}

fn Save.of(progress: Progress) -> Save {
  Save {
    is_earned: progress.is_earned,
    unfinished: progress.unfinished.map(choice => choice.narrator),
    finished: progress.finished.map(choice => choice.narrator),
    winner: progress.winner.map(choice => choice.narrator),
    unfinished_marks: write_marks(progress.unfinished),
    finished_marks: write_marks(progress.finished),
    winner_marks: write_marks(progress.winner),
  }
}

fn Save.progress(self, village: Village) -> Progress {
  Progress {
    is_earned: @is_earned,
    unfinished: parse_marks(@unfinished_marks, village, @unfinished),
    finished: parse_marks(@finished_marks, village, @finished),
    winner: parse_marks(@winner_marks, village, @winner),
  }
}

data Shelf { saves: Map<Text, Save> = Map() }
Shelf is Json { saves as "books" }  // Every form of save is stored under this name.

fn key_for(village: Village, commission: Commission) -> Text {
  "{village.number}/{commission.name}"
}

fn Shelf.progress(self, village: Village, commission: Commission) -> Progress {
  (@saves.get(key_for(village, commission)) else Save {}).progress(village)
}

live slot = storage.slot("shelf", Shelf {})

pub fn progress(village: Village, commission: Commission) -> Progress {
  @slot.value.progress(village, commission)
}

pub fn editions(village: Village, commission: Commission) -> List<Edition> {
  progress(village, commission).editions(village, commission)
}

// This is called only when the player changes an edition, so opening a friend's link earns nothing.
pub fn keep(village: Village, commission: Commission, before: Edition, after: Edition) {
  @slot.change(shelf => {
    var latest = shelf.progress(village, commission)
    latest.record(village, commission, before, after)
    shelf.saves[key_for(village, commission)] = Save.of(latest)
  })
}
