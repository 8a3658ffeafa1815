import ../rules/editing { reader_of }
import ../rules/handover { handover_after }
import ../rules/narration { narrate }
import ../rules/pencil { Choice, printed }
import ../rules/story { Scene }
import ../rules/village { Number, Village }
import ./spoilers { spoilers }
import ./telltales { leaks }

test "all that's printed by the end of a chapter keeps to the scenes that were told by then" (
  number: Number,
  edition: [Choice; 6],
) {
  village = Village(number)
  finished = reader_of(village, edition)
  var chapters = List<(Account, Handover?)>(), told = List<Scene>()
  for i, choice in edition {
    account = printed(village, choice, i + 1)
    handover = handover_after(village, edition[..i], choice)
    told.append(account.passages.map(passage => passage.scene))
    verdict = marginalia.verdict(reader_of(village, edition[..i + 1]))
    text = "{chapter_blocks(account, handover, finished).join(" ")} {verdict}"
    expect leaks(text, told) == [] and spoilers(text, account.chapter) == []
    chapters.push((account, handover))
  }

  expect leaks(write(chapters, finished), told) == []
}

test "Nell isn't shut in all night in the chapter where she watches Jory on the bank" {
  account = narrate(Village(1), :girl, 5)
  expect prose.paragraph(account, 1)
    .text()
    .starts_with("Nobody noticed me watching. They begged Jory")
  expect prose.paragraph(account, 0).text().ends_with("It was a long time before I came out.")
}
