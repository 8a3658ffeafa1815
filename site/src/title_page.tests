import test_tabs { css, open_tab }
import ./playing { open_book, pick, tell }

with test_tabs

test "a commission opens the book of the village that was chosen" {
  tab = open_tab("/")
  expect tab.is_visible("Village 1: Alderford") and tab.count(css(".previous")) == 0
  tab.click("Withymere →")

  // survey.tests counts these 807 by reading every edition from the start.
  expect tab.texts(css(".odds")).first() == "Gentle · 807 of 15,625 editions"
  tab.click(css("h3", text: "The Last-Page Twist"))
  expect tab.address() == "/?village=2&commission=twist&told=&page=1"
  tab.click("Whose Side of the Bridge")
  expect tab.is_visible("Village 2: Withymere")
}

test "a commission that no edition earns can't be taken" {
  tab = open_tab("/?village=6")
  expect tab.texts(css(".offer:not([href]) h3")) == ["Forgive the Builder"]
  expect tab.is_visible("No edition of this village earns it")
}

test "the road ends at the last village" {
  tab = open_tab("/?village=9999")
  expect tab.count(css(".previous")) == 1 and tab.count(css(".next")) == 0
}

test "a half-told book is waiting on the title page, under its own commission" {
  tab = open_book("b", 2, commission: "twist")
  tell(tab, :girl)
  tab.visit("/")
  expect tab.texts(css(".bookmark")) == ["At chapter 3"]
  tab.click(css("h3", text: "The Last-Page Twist"))
  expect tab.address().ends_with("commission=twist&told=bg&page=3")
}

test "a finished edition can be opened again from the title page" {
  tab = open_book("bbfrr", 6)
  tell(tab, :builder)
  tab.visit("/")
  expect tab.texts(css(".finished a")) == ["Forgive the Builder"]
  tab.click(css(".finished a"))
  expect tab.address().ends_with("commission=mercy&told=bbfrrb&page=7")
}

test "a book that an earlier release saved can be finished, which takes out its bookmark" {
  tab = open_tab("/")
  tab.store(
    :local,
    "shelf",
    `{"books":{"1/mercy":{"is_earned":true,"unfinished":["girl","girl","girl","girl","girl"]}}}`,
  )
  tab.reload()
  expect tab.texts(css(".bookmark")) == ["At chapter 6"] and tab.count(css(".finished")) == 0
  tab.click(css("h3", text: "Forgive the Builder"))
  tell(tab, :girl)
  tab.visit("/")
  expect tab.count(css(".bookmark")) == 0 and tab.count(css(".seal")) == 1
  expect tab.count(css(".finished a")) == 1
}

test "revising a finished edition leaves a half-told book where it was" {
  tab = open_book("gg", 3)
  tell(tab, :builder)
  tab.visit("/?commission=mercy&told=ffffff&page=1")
  pick(tab, :builder)
  tab.click("Let Maren tell it instead")
  tab.visit("/")
  expect tab.texts(css(".bookmark")) == ["At chapter 4"]
}

test "a commission stays earned in its village, even if the book is then spoiled" {
  tab = open_book("bbfrr", 6)
  tell(tab, :builder)
  pick(tab, :ferryman)
  tab.click("Let Jory tell it instead")
  tab.click("Read the review")
  expect tab.is_visible("Returned")
  tab.visit("/")
  expect tab.texts(css(".offer:has(.seal) h3")) == ["Forgive the Builder"]
  expect tab.count(css(".bookmark")) == 0
  tab.click("Withymere →")
  expect tab.count(css(".seal")) == 0
}

test "reading a friend's winning edition earns nothing" {
  tab = open_book("bbfrrb", 7)
  tab.click("Take another commission")
  expect tab.count(css(".offer")) == 6 and tab.count(css(".seal")) == 0
}

test "two tabs keep each other's bookmarks" {
  first = open_book("", 1)
  second = open_book("b", 2, commission: "elegy")
  tell(first, :girl)
  tell(second, :reeve)
  first.click("Whose Side of the Bridge")
  expect first.texts(css(".bookmark")) == ["At chapter 2", "At chapter 3"]
}

test "the game goes on when nothing can be saved" {
  tab = open_book("", 1)
  tab.set_storage_full(true)
  tell(tab, :girl)
  expect tab.is_disabled("Nell has told it")
}
