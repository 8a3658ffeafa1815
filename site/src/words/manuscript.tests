import ../rules/editing { reader_of }
import ../rules/full_chapter { full_chapters }
import ../rules/narration { narrate }
import ../rules/pencil { Choice }
import ../rules/story { Scene }
import ../rules/village { Number, Village }
import ./spoilers { spoilers }
import ./telltales { leaks }

test "all that's printed by the end of a chapter keeps to the scenes that were told by then" (
  number: Number,
  edition: [Choice; 6],
) {
  village = Village(number)
  finished = reader_of(village, edition)
  chapters = full_chapters(village, edition)
  expect chapters.map(full => full.account.chapter) == [1, 2, 3, 4, 5, 6]
  var told = List<Scene>()
  for full in chapters {
    chapter = full.account.chapter
    told.append(full.account.passages.map(passage => passage.scene))
    verdict = marginalia.verdict(reader_of(village, edition[..chapter]))
    text = "{chapter_blocks(full, finished).join(" ")} {verdict}"
    expect leaks(text, told) == [] and spoilers(text, chapter) == []
  }

  expect leaks(write(chapters, finished), told) == []
}

test "Nell isn't shut in all night in the chapter where she watches Jory on the bank" {
  account = narrate(Village(1), :girl, 5)
  expect prose.paragraph(account, 1)
    .text()
    .starts_with("Nobody noticed me watching. They begged Jory")
  expect prose.paragraph(account, 0).text().ends_with("It was a long time before I came out.")
}
