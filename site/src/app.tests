// The open book: its drafts, slips and notes, telling and recasting, and the bar of chapters.
import test_tabs { css, open_tab }
import ./playing { open_book, pick, recast, tell }

with test_tabs

test "each witness has their own draft of a chapter" {
  tab = open_book("", 1)
  expect tab.is_visible("Chapter 1, told by Maren Holt")
  expect tab.texts(css(".loyalties")) == ["Maren is fond of Bess, and can’t abide Aldous."]
  pick(tab, :ferryman)
  expect tab.is_visible("Chapter 1, told by Jory Pike")
  expect tab.has_text(css(".opening"), "March. River high and brown.")
}

test "the reader learns nothing from drafts that are only looked at" {
  tab = open_book("bbm", 4)
  undecided: List<Text> = [
    "I can’t say who worries me most. I was on Maren’s side, and now I’m torn.",
  ]
  expect tab.is_visible("Jory prised stones out of the pier")
  expect tab.texts(css(".verdict")) == undecided and tab.count(css(".note")) == 0
  expect tab.is_disabled("Next chapter")

  tell(tab, :builder)
  expect tab.texts(css(".verdict")) == ["I have my eye on Jory. I find I’m on Bess’s side."]
  expect tab.texts(css(".remark")) == [
    "So it was never only a wheel. Oh, Bess.",
    "“Spoiled.” What a lovely liar. Only hearsay, though. (But Maren always sticks up for her.)",
    "Seven stones. Oh, you stupid, stupid man.",
  ]
  expect tab.texts(css(".tally"))
    == ["Bess: suspicion −1, sympathy +5", "Bess: sympathy +1", "Jory: suspicion +8, sympathy −2"]

  pick(tab, :reeve)
  expect tab.texts(css(".verdict")) == undecided and tab.count(css(".note")) == 0
}

test "a slip says how the narrator knows, and whether the reader knows already" {
  tab = open_book("bbb", 4)
  expect tab.texts(css(".standing")) == [
    "Eyewitness · already read in chapter 3",
    "Hearsay · wins sympathy",
    "Eyewitness · a revelation that stirs suspicion",
  ]
}

test "a slip doesn't promise sympathy for a kindness that an enemy only heard of" {
  tab = open_book("bf", 3, village: 3)
  pick(tab, :reeve)
  expect tab.texts(css(".slip"))[1]
    == "Jory fetches the midwife through the fog Hearsay · stirs suspicion"
  tell(tab, :reeve)
  expect tab.texts(css(".tally")) == ["Jory: suspicion +1", "Aldous: suspicion +4"]
}

test "a witness confirms what was half believed, which moves the reader but is no surprise" {
  tab = open_book("m", 2)
  pick(tab, :reeve)
  expect tab.texts(css(".gist"))[0] == "Bess feeds the masons"
  expect tab.texts(css(".standing"))[0] == "Eyewitness · half believed since chapter 1"
  tell(tab, :reeve)
  first_note = ".chapter > .line:nth-child(3) .note"
  expect tab.texts(css("{first_note} .remark")) == ["So that really happened."]
  expect tab.texts(css("{first_note} .tally")) == ["Bess: sympathy +1"]
  expect tab.count(css("{first_note} .surprise")) == 0
}

test "recasting an earlier chapter keeps the later ones, and can spoil their surprises" {
  tab = open_book("bbmb", 4)
  expect tab.count(css(".surprise")) == 2

  // In her third chapter, Maren already tells why Bess runs the wheel at night.
  tab.click("The Arch")
  recast(tab, :builder)
  tab.click("Next chapter")
  expect tab.is_disabled("Maren has told it")
  expect tab.count(css(".surprise")) == 1
  expect tab.is_visible("Yes, I read that in chapter 3.")
}

test "an early chapter's margin is the same whatever comes after it" {
  alone = open_book("bb", 2)
  followed = open_book("bbmbff", 2)
  expect alone.texts(css(".spread")) == followed.texts(css(".spread"))
}

test "a reload keeps the book, and Back takes a chapter back" {
  tab = open_book("", 1)
  tell(tab, :girl)
  expect tab.is_focused("Next chapter")
  tab.reload()
  expect tab.is_disabled("Nell has told it")
  tab.back()
  expect tab.count(css(".note")) == 0 and tab.is_disabled("Next chapter")
}

test "Back undoes a recast, and shows the chapter that was there before" {
  tab = open_book("g", 1)
  recast(tab, :reeve)
  tab.back()
  expect tab.is_disabled("Nell has told it")
}

test "a double click tells one chapter, and stays on it" {
  tab = open_book("", 1)
  tab.double_click(css(".give"))
  expect tab.address().ends_with("told=b&page=1")
}

test "clicking about at random breaks nothing" {
  set_time_limit(120s)
  open_book("gmrfgm", each(3, 7)).run_random_steps(40)
}

test "the bar of chapters shows who told each, and leads no further than the next" {
  tab = open_book("gr", 1)
  expect tab.count(css("nav [aria-label='The First Stone'] .portrait.person-girl")) == 1
  expect tab.count(css("nav [aria-label='The Piers'] .portrait.person-reeve")) == 1
  expect tab.count(css("nav .portrait")) == 2 and tab.count(css("nav a[href]")) == 3
}

test "the reader's face follows the chapter that they've just read" {
  (told, look) =
    each(("", "curious"), ("bb", "suspicious"), ("bbb", "moved"), ("bbbb", "astonished"))
  tab = open_book(told, told.size)
  expect tab.attribute(css(".reader-face"), "aria-label") == "The reader looks {look}"
}
