import test_tabs { BrowserTab, css, wait }
import ./playing { open_book, pick }

with test_tabs

const earned = "You’ve earned it. Don’t change a word."
const recast_the_rain = "It can’t be done as it stands. Go back and give chapter 4 to Aldous."

fn hints(tab: BrowserTab) -> List<Text> { tab.texts(css(".toast span")) }

test "a hint goes with the mark that it counted on, and the next leaves the pencil clear" {
  set_time_limit(120s)
  tab = open_book("bbbbrb", 4, marks: "43")
  tab.resize(1280, 800)
  tab.click("Ask for a hint")
  expect hints(tab) == [earned]
  tab.click("Rub out the mark")
  expect hints(tab) == []
  for _ in 0..3 { tab.click("Ask for a hint") }
  expect hints(tab) == [recast_the_rain]
  expect not tab.bounding_box(css(".toasts")).overlaps(tab.bounding_box("Use the blue pencil"))
  tab.click("Use the blue pencil")
  expect tab.is_visible("Cut passage 1") and hints(tab) == [recast_the_rain]
}

test "a hint stays while it's being followed, and goes once the book changes or is left" {
  tab = open_book("bbbbrb", 6)
  tab.click("Ask for a hint")
  tab.click("The Rain")
  pick(tab, :reeve)
  expect hints(tab) == [recast_the_rain]
  tab.click("Let Aldous tell it instead")
  expect hints(tab) == []
  tab.click("Ask for a hint")
  expect hints(tab) == [earned]
  tab.back()
  expect hints(tab) == []
  tab.click("Ask for a hint")
  expect hints(tab) == [recast_the_rain]
  tab.click("Whose Side of the Bridge")
  expect hints(tab) == []
}

test "a hint lasts eight seconds, and its only button dismisses it" {
  tab = open_book("bbbbrb", 4, marks: "43")
  tab.click("Ask for a hint")
  wait(7.9s)
  expect hints(tab) == [earned] and tab.texts(css(".toast button")) == ["×"]
  wait(0.2s)
  expect hints(tab) == []
  tab.click("Ask for a hint")
  tab.click("Dismiss")
  expect hints(tab) == []
}
