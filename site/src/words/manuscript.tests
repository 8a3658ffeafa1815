import ../rules/edition { reader_of }
import ../rules/narration { narrate }
import ../rules/story { Person, Scene }
import ../rules/village { Number, Village }
import ./spoilers { spoilers }
import ./telltales { leaks }

test "all that's printed by the end of a chapter keeps to the scenes that were told by then" (
  number: Number,
  narrators: [Person; 6],
) {
  village = Village(number)
  finished = reader_of(village, narrators)
  var chapters = List<Account>(), told = List<Scene>()
  for i, narrator in narrators {
    account = narrate(village, narrator, i + 1)
    told.append(account.passages.map(passage => passage.scene))
    verdict = marginalia.verdict(reader_of(village, narrators[..i + 1]))
    printed = "{chapter_blocks(account, finished).join(" ")} {verdict}"
    expect leaks(printed, told) == [] and spoilers(printed, account.chapter) == []
    chapters.push(account)
  }

  expect leaks(write(chapters, finished), told) == []
}

test "Nell isn't shut in all night in the chapter where she watches Jory on the bank" {
  account = narrate(Village(1), :girl, 5)
  expect prose.paragraph(account, 1)
    .text()
    .starts_with("Nobody noticed me watching. They begged Jory")
  expect prose.paragraph(account, 0).text().ends_with("It was a long time before I came out.")
}
