// The commission's terms and their ticks, and the help.
import test_tabs { BrowserTab, css }
import ./playing { open_book, tell }

with test_tabs

test "a term is ticked while the reader meets it, and unticked when they stop" {
  tab = open_book("bb", 3)
  expect tab.texts(css(".brief li")) == ["blames Maren", "takes Maren’s side"]
  expect tab.texts(css(".met")) == ["takes Maren’s side"]
  tell(tab, :ferryman)
  expect tab.count(css(".met")) == 0
  for _ in 4..=5 {
    tab.click("Next chapter")
    tell(tab, :reeve)
  }

  expect tab.texts(css(".met")) == ["blames Maren", "takes Maren’s side"]
}

// What a screen reader calls the mark beside each term.
fn ticks(tab: BrowserTab) -> List<Text> {
  List.filled_by(
    tab.count(css(".tick")),
    i => tab.name_of(css(".brief li:nth-child({i + 1}) .tick")),
  )
}

test "the ticks are the same whether or not it's the culprit who is watched" {
  (told, watched) = each(("gb", "ferryman"), ("bbf", "builder"))
  tab = open_book(told, told.size, commission: "truth")
  expect tab.texts(css(".person-{watched} .accusation")) == ["← watched"]
  expect ticks(tab)[..2] == ["Not met", "Decided at the end"]
  expect tab.texts(css(".undecided")) == ["blames the culprit decided at the end"]
  if told == "gb" {
    expect tab.texts(css(".met")) == ["suspects just one person by 3 or more"]
  }
}

test "five chapters of a twist don't say whether the reader has guessed right" {
  (told, blamed) = each(("bbbrb", "builder"), ("bbfbb", "ferryman"))
  tab = open_book(told, 5, commission: "twist")
  expect tab.texts(css(".person-{blamed} .accusation")) == ["← blamed"]
  expect ticks(tab) == ["Decided at the end", "Not met", "Decided at the end"]
  expect tab.texts(css(".brief li")) == [
    "guesses wrong after chapter 5 decided at the end",
    "first hears the cause in chapter 6",
    "blames the culprit decided at the end",
  ]
  expect tab.count(css(".undecided")) == 2 and tab.count(css(".met")) == 0
}

test "a finished book's terms are all decided, whichever page is open" {
  tab = open_book("bbbrbf", each(2, 7), commission: "twist")
  expect ticks(tab) == ["Met", "Met", "Met"] and tab.count(css(".met")) == 3
  expect not tab.has_text(css(".brief"), "decided at the end")
}

test "someone who is only watched isn't ticked as blamed" {
  (told, tick) = each(("bbf", "Not met"), ("bbfr", "Not met"), ("bbfrr", "Met"))
  tab = open_book(told, told.size)
  expect tab.count(css(".person-builder .accusation")) == 1
  expect ticks(tab)[0] == tick
}

test "a revelation that's told twice adds one to the count of surprises" {
  // Maren tells three griefs in chapter 3, and then one of them again, with the cause.
  tab = open_book("bbbb", 4, commission: "sensation")
  expect tab.texts(css(".brief li"))
    == ["is surprised 7 times (4 so far)", "hears all five narrators (1 so far)"]
}

test "the help opens and closes" {
  tab = open_book("", 1)
  tab.click("How it works")
  expect tab.is_visible("An enemy looms") and tab.has_text(css(".help"), "decided at the end")
  expect tab.has_text(css(".help"), "A book may have three marks")
  expect tab.has_text(css(".help"), "A new narrator’s opening may end with a handover")
  tab.press("escape")
  expect not tab.is_visible("An enemy looms")
}
