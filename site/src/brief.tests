import test_tabs { css, open_tab }
import ./playing { open_book, tell }

with test_tabs

test "a term is ticked while the reader meets it, and unticked when they stop" {
  tab = open_book("bb", 3)
  expect tab.texts(css(".brief li")) == ["blames Maren", "takes Maren’s side"]
  expect tab.texts(css(".met")) == ["takes Maren’s side"]
  tell(tab, :ferryman)
  expect tab.texts(css(".met")) == ["blames Maren"]
}

test "a revelation that's told twice adds one to the count of surprises" {
  // Maren tells three griefs in chapter 3, and then one of them again, with the cause.
  tab = open_book("bbbb", 4, commission: "sensation")
  expect tab.texts(css(".brief li"))
    == ["is surprised 7 times (4 so far)", "hears all five narrators (1 so far)"]
}

test "a hint says whether the book can still earn its commission" {
  fresh = open_book("", 1, commission: "twist")
  fresh.click("Ask for a hint")
  expect fresh.has_text(css(".toast"), "It can still be done. Try giving chapter 1 to ")

  // Maren gives the cause away in chapter 4.
  spoiled = open_book("bbfb", 5, commission: "twist")
  spoiled.click("Ask for a hint")
  expect spoiled.has_text(
    css(".toast"),
    "It can’t be done as it stands. Go back and give chapter 4 to ",
  )

  hopeless = open_tab("/?village=6&commission=mercy")
  hopeless.click("Ask for a hint")
  expect hopeless.has_text(css(".toast"), "No edition of this village earns this commission.")
}

test "the help opens and closes" {
  tab = open_book("", 1)
  tab.click("How it works")
  expect tab.is_visible("An enemy looms")
  tab.press("escape")
  expect not tab.is_visible("An enemy looms")
}
