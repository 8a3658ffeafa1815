// The review, the finished edition and its download, and what really happened.
import test_tabs { css, open_tab }
import ./playing { ask_for_hint, chronicle_column, download, follow_copied_link, open_book, tell }
import ./rules/story { Person }
import ./rules/village { Village }
import ./words/script

with test_tabs

// This is the first game in README.md.
test "a whole game, from the title page to forgiveness for the builder" {
  tab = open_tab("/")
  tab.click(css("h3", text: "Forgive the Builder"))
  for narrator in [Person.builder, :builder, :ferryman, :reeve, :reeve] {
    tell(tab, narrator)
    tab.click("Next chapter")
  }

  tell(tab, :builder)
  tab.click("Read the review")
  expect tab.address() == "/?village=1&commission=mercy&told=bbfrrb&page=7"
  expect tab.texts(css(".stamp")) == ["Earned"]
  expect tab.texts(css(".headline")) == ["“I blame Maren, and I forgive her”"]
  expect tab.texts(css(".book-title")) == ["Maren’s Side"]
  expect tab.texts(css(".byline")) == ["as told by Maren, Aldous and Jory"]
  expect tab.texts(css(".sympathy")) == ["+11", "+1", "+1", "+3", "0"]
  expect tab.texts(css(".suspicion")) == ["13 ← blamed", "3", "1", "6", "0"]
  expect ask_for_hint(tab) == ["You’ve earned it. Don’t change a word."]
}

test "a book that misses is returned with the terms that it missed, and can be revised" {
  tab = open_book("bbfbbf", 7, commission: "twist")
  expect tab.texts(css(".stamp")) == ["Returned"] and tab.texts(css(".stars")) == ["★★★★☆"]
  expect tab.texts(css(".reply")) == [
    "The publisher still needs a reader who guesses wrong after chapter 5 and first hears the cause in chapter 6.",
  ]
  tab.click("Revise this edition")
  expect tab.address().ends_with("told=bbfbbf&page=1")
}

test "a reader who blames nobody and takes no side says so, on the cover and in the review" {
  tab = open_book("bbrrmg", 7, commission: "whitewash")
  expect tab.texts(css(".book-title")) == ["Nobody’s Side"]
  expect tab.count(css(".cover .ornament")) == 1 and tab.count(css(".cover .portrait")) == 0
  expect tab.texts(css(".stars")) == ["★★★☆☆"]
  expect tab.texts(css(".headline")) == ["“I am still standing in the river”"]
  expect tab.count(css(".walker")) == 5 and tab.count(css(".accusation, .favor")) == 0
  expect tab.texts(css(".met")) == ["never hears the true cause"]
  expect tab.texts(css(".stamp")) == ["Returned"]
  expect tab.texts(css(".reply")) == ["The publisher still needs a reader who blames Bess."]
}

test "there's no review of an unfinished book" {
  tab = open_book("bbfbb", 7)
  expect tab.is_visible("Chapter 6, told by Maren Holt") and tab.count(css(".stamp")) == 0
}

test "the finished edition has every chapter as it was told, on the page and in the download" {
  tab = open_book("bbfbbf", 7)
  expect tab.texts(css(".chapter .eyebrow")) == [
    "Chapter 1, told by Maren Holt",
    "Chapter 2, told by Maren Holt",
    "Chapter 3, told by Jory Pike",
    "Chapter 4, told by Maren Holt",
    "Chapter 5, told by Maren Holt",
    "Chapter 6, told by Jory Pike",
  ]
  expect tab.count(css(".passage")) == 17 and tab.count(css(".vignette")) == 17
  expect tab.count(css(".surprise")) == 5

  file = download(tab)
  expect file.name == "Alderford.txt"
  for shown in tab.texts(css(".opening, .passage, .remark, .judgment")) {
    expect file.body.contains(shown)
  }

  // Each remark follows its own paragraph, so the reader never seems to know what's next.
  var read_to = 0
  for shown in tab.texts(css(".opening, .passage, .remark")) {
    gap = file.body[read_to..].find_bytes(shown) else panic("this is out of order: {shown}")
    read_to += gap + shown.size
  }
}

test "the download has the title, the chapters with their notes indented, and then the review" {
  lines = download(open_book("bbbbrb", 7, marks: "43")).text().lines()
  expect lines[..3] == ["Maren’s Side", "", "1. The First Stone, told by Maren Holt"]
  notes = lines.filter(line => line.contains("[In the margin: "))
  expect notes.size == 16
  expect notes[0] == "    [In the margin: No change, indeed. Soft old thing.]"
  last_note = lines.find(notes[15]) else panic("it's one of the lines")
  expect lines[last_note + 2]
    == "The reader’s review, 4 of 5 stars: I blame Maren, and I forgive her"
}

test "a copied link opens the same edition for someone else" {
  tab = open_book("bbfbbf", 7)
  friend = follow_copied_link(tab)
  expect friend.texts(css(".passage")) == tab.texts(css(".passage"))
}

test "a copied link opens the marked book for someone else" {
  tab = open_book("bbbbrb", 7, marks: "33.41r")
  friend = follow_copied_link(tab)
  expect friend.texts(css(".passage")) == tab.texts(css(".passage"))
  friend.click("Revise this edition")
  expect friend.address().ends_with("told=bbbbrb&marks=33.41r&page=1")
}

test "the truth is kept back until it's asked for, and says what the reader missed" {
  tab = open_book("bbfrrb", 7)
  expect not tab.is_visible("Jory prised stones out of the pier")
  tab.click("What really happened (spoilers)")
  expect tab.texts(css(".chronicle h2")) == ["Jory prised stones out of the pier"]

  // Of 17 passages, the midwife and the burned drawings come twice, and the shoe three times.
  expect tab.texts(css(".share")) == ["Your reader heard of 13 of these 35 events."]
  expect tab.count(css("tbody tr")) == 35
  expect tab.texts(css("tbody tr:nth-child(11) td > span")) == [
    "2",
    "Maren has a daughter she can’t fetch home",
    "Maren, Bess",
    "Nell (2), Aldous (4)",
    "Chapter 4",
  ]

  tab.click("What happened")
  expect tab.has_text(css("tbody tr:first-child"), "Aldous borrowed from the bridge fund")
}

// The page runs as JavaScript, and this test as native code, which village.tests has pinned.
test "a link opens the village that it names, whoever tells it and for whatever commission" {
  (number, commission, told) = each(
    (101, "mercy", "bbbbbb"),
    (101, "twist", "grfmbg"),
    (4711, "truth", "mmffrr"),
    (9999, "elegy", "ffffff"),
  )
  tab = open_book(told, 7, commission: commission, village: number)
  tab.click("What really happened (spoilers)")
  events = Village(number).events
  expect chronicle_column(tab, 1) == events.map(event => "{event.chapter}")
  expect chronicle_column(tab, 2) == events.map(event => "{script.of(event.scene).gist}")
  expect chronicle_column(tab, 3)
    == events.map(event => event.witnesses.map(person => "{person.first_name}").join(", "))
}
