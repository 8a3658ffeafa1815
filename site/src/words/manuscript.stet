// A finished edition as plain text, to keep.
import ../rules/full_chapter { FullChapter }
import ../rules/reader { Reader }
import ./marginalia
import ./names
import ./prose
import ./review

pub fn write(chapters: [FullChapter], reader: Reader) -> Text {
  var blocks: List<Text> = [review.book_title(reader)]
  for full in chapters { blocks.append(chapter_blocks(full, reader)) }

  written = review.by(reader)
  blocks.push("The reader’s review, {written.stars} of 5 stars: {written.headline}")
  blocks.extend(written.paragraphs)
  blocks.join("\n\n") + "\n"
}

fn chapter_blocks(full: FullChapter, reader: Reader) -> List<Text> {
  account = full.account
  heading =
    "{account.chapter}. {names.of_chapter(account.chapter)}, told by {names.full(account.narrator)}"
  var blocks: List<Text> = [heading, prose.opening(full)]
  for position, note in reader.notes_on(account.chapter) {
    blocks.push(prose.paragraph(account, position).text())
    blocks.push("    [In the margin: {marginalia.remark(reader, note, position)}]")
  }

  blocks
}
