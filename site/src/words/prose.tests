import ../rules/story { Chapter, Person, Scene, Slant, Source }

fn chalk_drawing(narrator: Person, chapter: Chapter, source: Source, slant: Slant) -> Paragraph {
  passage = Passage { scene: Scene { actor: :girl, kind: :omen }, happened: 1, source, slant }
  paragraph(Account { chapter, narrator, passages: [passage] }, 0)
}

test "a friend and an enemy report the same facts, and make different things of them" {
  fond = chalk_drawing(:miller, 1, :witnessed, :fond)
  harsh = chalk_drawing(:reeve, 1, :witnessed, :harsh)
  expect fond.body == harsh.body
  expect fond.aside == "She is eleven. It was chalk."
  expect harsh.aside == "People think a child cannot mean things."
  expect chalk_drawing(:reeve, 1, :witnessed, :plain).aside == ""
}

test "people tell their own doings in the first person" {
  expect chalk_drawing(:girl, 1, :witnessed, :own).text().starts_with("I drew the bridge")
}

test "a paragraph says whether it was seen, remembered or heard, and from whom" {
  expect chalk_drawing(:ferryman, 1, :witnessed, :plain).lead == "Saw this."
  expect chalk_drawing(:ferryman, 3, :witnessed, :plain).lead == "Go back to March."
  expect chalk_drawing(:ferryman, 1, :told_by(:miller), :plain).lead
    == "Bess told me this, midstream."
  expect chalk_drawing(:ferryman, 2, :told_by(:reeve), :plain).lead
    == "Aldous told me this, midstream. It goes back to March."
}
