import ./place { Address, Place }

// Few editions win, so the test draws from these, in village 1. A sample that earns one of the two
// commissions loses the other.
table Sample    | told: Str | marks: Str | count: Int | earns: Commission? {
  truth_win     | "bbbbrg"  | ""         | 0          | :truth
  another_truth | "bbbbmg"  | ""         | 0          | :truth
  mercy_win     | "bbbrrb"  | ""         | 0          | :mercy
  one_cut       | "bbbbrb"  | "43"       | 1          | :mercy
  another_cut   | "bbbrrb"  | "33"       | 1          | :mercy
  two_cuts      | "bbbbrb"  | "33.43"    | 2          | :mercy
  loss          | "bbbbrb"  | ""         | 0          | none
  another_loss  | "bfffff"  | ""         | 0          | none
  questioned    | "bbbbrb"  | "41r"      | 1          | none
  half_told     | "bbbbr"   | ""         | 0          | none
  half_marked   | "bbbbr"   | "21.41r"   | 2          | none
}

fn Sample.edition(self) -> Edition { Place.parse(Address { told: @told, marks: @marks }).edition }

fn Sample.is_finished(self) -> Bool { @told.size == 6 }

// A slow model of "Your editions", from every edition that was ever finished.
fn would_list(finished: [Sample], commission: Commission) -> List<Edition> {
  var listed = List<Edition>()
  winners = finished.filter(sample => sample.earns == commission)
  fewest = winners.map(winner => winner.count).min()
  best = winners.last_where(winner => winner.count == fewest)
  if best is some(winner) { listed.push(winner.edition()) }
  if finished.last() is some(last) and last != best { listed.push(last.edition()) }
  listed
}

test "whatever is saved, the last winner with the fewest marks is listed, then the last finished" (
  old_save: Sample?,
  changes: List<Sample>,
) {
  village = Village(1)
  for commission in [Commission.mercy, :truth] {
    var stored = Save {}, finished = List<Sample>()

    // Like the second form of save, this has a finished edition and no winner.
    if old_save is some(sample) and sample.is_finished() {
      stored = Save.of(Progress { finished: sample.edition() })
      finished.push(sample)
    }

    for sample in changes {
      var progress = stored.progress(village)
      progress.record(village, commission, [], sample.edition())
      stored = Save.of(progress)
      if sample.is_finished() { finished.push(sample) }
      expect stored.progress(village) == progress
      expect progress.editions(village, commission) == would_list(finished, commission)
    }
  }
}

test "a winner whose marks a tab from before the pencil dropped doesn't keep a real one off the list" {
  village = Village(1)
  var progress = Progress { is_earned: true, winner: Sample.loss.edition() }
  progress.record(village, :mercy, [], Sample.two_cuts.edition())
  expect progress.editions(village, :mercy) == [Sample.two_cuts.edition()]
}
