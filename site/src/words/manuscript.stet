// A finished edition as plain text, to keep.
import ../rules/handover { Handover }
import ../rules/reader { Reader }
import ../rules/story { Account }
import ./marginalia
import ./names
import ./prose
import ./review

pub fn write(chapters: [(Account, Handover?)], reader: Reader) -> Text {
  var blocks: List<Text> = [review.book_title(reader)]
  for (account, handover) in chapters { blocks.append(chapter_blocks(account, handover, reader)) }

  written = review.by(reader)
  blocks.push("The reader’s review, {written.stars} of 5 stars: {written.headline}")
  blocks.extend(written.paragraphs)
  blocks.join("\n\n") + "\n"
}

fn chapter_blocks(account: Account, handover: Handover?, reader: Reader) -> List<Text> {
  heading =
    "{account.chapter}. {names.of_chapter(account.chapter)}, told by {names.full(account.narrator)}"
  var blocks: List<Text> = [heading, prose.opening(account, handover)]
  for position, note in reader.notes_on(account.chapter) {
    blocks.push(prose.paragraph(account, position).text())
    blocks.push("    [In the margin: {marginalia.remark(reader, note, position)}]")
  }

  blocks
}
