// The handovers as the page prints them. The rule itself is tested in rules/handover.tests.
import test_tabs { BrowserTab, css }
import ./playing { cut, download, open_book, pick, recast }
import ./rules/story { Chapter, Person }
import ./words/voices

with test_tabs

// All that the open book adds to this narrator's usual opening.
fn handover(tab: BrowserTab, narrator: Person, chapter: Chapter) -> Text {
  [opening] = tab.texts(css(".opening")) else panic("one chapter is open")
  added = opening.strip_prefix(voices.opening(narrator, chapter)) else panic("it opens: {opening}")
  added.trim()
}

test "a new narrator's opening ends with a handover, which is no passage" {
  tab = open_book("bm", 1)
  expect handover(tab, :builder, 1) == ""
  tab.click("Next chapter")
  expect handover(tab, :miller, 2) == "And yes, Maren laughs at the old flood mark."
  for part in [".passage", ".note", ".vignette"] { expect tab.count(css(part)) == 3 }
  expect not tab.texts(css(".passage, .note")).join(" ").contains("flood mark")
  expect tab.attribute(css(".plate"), "aria-label")
    == "The Piers, as Bess tells it. Nell chalks a broken bridge. Bess says she’d see the bridge in the river. Maren has a daughter she can’t fetch home."
  tab.click("Use the blue pencil")
  expect tab.count(css(".marking .choice")) == 3
    and not tab.has_text(css(".marking fieldset"), "flood mark")
  expect tab.address().ends_with("told=bm&page=2")
}

test "each draft shows the handover that it would have" {
  tab = open_book("bb", 2)
  expect handover(tab, :builder, 2) == ""
  pick(tab, :girl)
  expect handover(tab, :girl, 2)
    == "I already knew the bit where Maren laughs at the old flood mark."
  expect tab.count(css(".slip")) == 3

  // Jory only heard of it, and Aldous never has.
  pick(tab, :ferryman)
  expect handover(tab, :ferryman, 2)
    == "Heard as much from Nell: Maren laughs at the old flood mark."
  pick(tab, :reeve)
  expect handover(tab, :reeve, 2) == ""
}

test "a narrator passes over a passage about themselves" {
  expect handover(open_book("bbm", 3), :miller, 3)
    == "And yes, Maren does an old mason’s work for him."
}

test "a handover follows the recasting of its own chapter, and of the one before" {
  tab = open_book("fg", 2)
  expect handover(tab, :girl, 2)
    == "I already knew the bit where Maren laughs at the old flood mark."
  recast(tab, :builder)
  expect handover(tab, :builder, 2)
    == "I carry one entry forward: Jory fetches the midwife through the fog."
  tab.click("The First Stone")
  recast(tab, :builder)
  tab.click("Next chapter")
  expect handover(tab, :builder, 2) == ""
}

test "a handover follows the marks in the chapter before, on the open book and in the edition" {
  (marks, sentence) = each(
    ("", "And yes, Maren has a daughter she can’t fetch home."),
    ("23", "And yes, Nell chalks a broken bridge."),
    ("23r", "And yes, Aldous swears it will open by the fair."),
  )
  expect handover(open_book("ggm", 3, marks: marks), :miller, 3) == sentence
  tab = open_book("ggmmmm", 7, marks: marks)
  opening = "{voices.opening(:miller, 3)} {sentence}"
  expect tab.texts(css(".opening"))[2] == opening
  expect download(tab).body.contains("\n{opening}\n")
}

test "a handover follows its own chapter's mark, which another draft doesn't have" {
  tab = open_book("fg", 2)
  cut(tab, 1)
  expect handover(tab, :girl, 2)
    == "I already knew the bit where Jory fetches the midwife through the fog."
  tab.click("Rub out the mark")
  expect handover(tab, :girl, 2)
    == "I already knew the bit where Maren laughs at the old flood mark."

  other = open_book("fb", 2, marks: "21")
  pick(other, :girl)
  expect handover(other, :girl, 2) == handover(tab, :girl, 2)
}

test "if no passage will do, the opening stays as it is" {
  expect handover(open_book("br", 2, village: 4), :reeve, 2) == ""
}

test "the finished edition and its download have the same two handovers, and the same review" {
  tab = open_book("rrrrbm", 7)
  var openings = List.filled_by(4, i => "{voices.opening(:reeve, i + 1)}")
  openings.push(
    "{voices.opening(:builder, 5)} I carry one entry forward: Jory fetches the midwife through the fog."
  )
  openings.push("{voices.opening(:miller, 6)} And yes, Aldous closes his shutters.")
  expect tab.texts(css(".opening")) == openings
  file = download(tab)
  for opening in openings { expect file.body.contains("\n{opening}\n") }

  expect tab.texts(css(".stars")) == ["★★★★☆"] and tab.count(css(".surprise")) == 5
  expect tab.texts(css(".suspicion"))[1] == "11 ← blamed"
  expect tab.texts(css(".book-title")) == ["Bess’s Side"]
}

// Bess's second chapter ends with the same passage in each of these editions.
fn height_of_last_passage(told: Str, marks: Str, width: Int) -> F64 {
  tab = open_book(told, 2, marks: marks)
  tab.resize(width, 800)
  tab.bounding_box(css(".passage[data-number='3']")).height
}

test "on a wide screen alone, a chapter with a handover is set as closely as one with an answer" {
  set_time_limit(120s)
  width = each(1280, 1000)
  handed_over = height_of_last_passage("bm", "", width)
  expect handed_over == height_of_last_passage("mm", "21r", width)
  expect (handed_over < height_of_last_passage("mm", "", width)) == (width == 1280)
}

test "a chapter that has a long answer as well grows by no more than its handover" {
  set_time_limit(120s)
  var rest = List<F64>()
  for told in ["mmgffm", "mmgmfm"] {
    tab = open_book(told, 5, village: 563, marks: "52b")
    tab.resize(1280, 800)
    expect handover(tab, :ferryman, 5).is_empty() == (told == "mmgffm")
    rest.push(tab.bounding_box(css(".chapter")).height - tab.bounding_box(css(".opening")).height)
  }

  expect rest[0] == rest[1]
}
