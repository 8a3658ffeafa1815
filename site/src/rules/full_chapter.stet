// A chapter as the player gets it, on the open book, in the finished edition and in the download.
// The reader only ever gets the account, which is how a handover is kept from them.
import ./handover { Handover, handover_after }
import ./pencil { Choice, printed }
import ./story { Account, Chapter }
import ./village { Village }

pub data FullChapter { account: Account, handover: Handover? }

// The chapter as this choice would tell it, after the edition's earlier chapters.
pub fn FullChapter.new(
  village: Village,
  edition: [Choice],
  chapter: Chapter,
  choice: Choice,
) -> FullChapter {
  require chapter <= edition.size + 1

  FullChapter {
    account: printed(village, choice, chapter),
    handover: handover_after(village, edition[..chapter - 1], choice),
  }
}

pub fn full_chapters(village: Village, edition: [Choice]) -> List<FullChapter> {
  require edition.size <= story.chapter_count

  List.filled_by(edition.size, i => FullChapter(village, edition, i + 1, edition[i]))
}
