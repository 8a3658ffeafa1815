import test_tabs { css, open_tab }
import ./playing { open_book, tell }
import ./rules/story { Person }

with test_tabs

test "a whole game, from the title page to forgiveness for the builder" {
  tab = open_tab("/")
  tab.click(css("h3", text: "Forgive the Builder"))
  for narrator in [Person.builder, :builder, :ferryman, :reeve, :reeve] {
    tell(tab, narrator)
    tab.click("Next chapter")
  }

  tell(tab, :builder)
  tab.click("Read the review")
  expect tab.texts(css(".stamp")) == ["Earned"]
  expect tab.texts(css(".headline")) == ["“I blame Maren, and I forgive her”"]
  expect tab.texts(css(".book-title")) == ["Maren’s Side"]
  expect tab.texts(css(".byline")) == ["as told by Maren, Aldous and Jory"]
  tab.click("Ask for a hint")
  expect tab.has_text(css(".toast"), "You’ve earned it.")
}

test "a book that misses is returned with the terms that it missed, and can be revised" {
  tab = open_book("bbfbbf", 7, commission: "twist")
  expect tab.texts(css(".stamp")) == ["Returned"] and tab.texts(css(".stars")) == ["★★★★☆"]
  expect tab.texts(css(".reply")) == [
    "The publisher still needs a reader who guesses wrong after chapter 5 and first hears the cause in chapter 6.",
  ]
  tab.click("Revise this edition")
  expect tab.address().ends_with("told=bbfbbf&page=1")
}

test "there's no review of an unfinished book" {
  tab = open_book("bbfbb", 7)
  expect tab.is_visible("Chapter 6, told by Maren Holt") and tab.count(css(".stamp")) == 0
}
