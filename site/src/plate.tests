// The drawing beside each chapter.
import test_tabs { css }
import ./playing { open_book, pick }

with test_tabs

test "the bridge is whole in chapters 3 and 4, and broken only after them" {
  chapter = each(1..=6)
  tab = open_book("bbbbbb", chapter)
  expect tab.count(css(".plate .whole")) == if chapter is 3 | 4 { 1 } else { 0 }
  expect tab.count(css(".plate .broken")) == if chapter >= 5 { 1 } else { 0 }
}

test "the plate draws the narrator's three scenes, colored by their loyalties, and no others" {
  tab = open_book("bb", 3)
  pick(tab, :ferryman)
  expect tab.count(css(".vignette")) == 3
  expect tab.attribute(css(".vignette.person-builder.slant-harsh .prop"), "data-prop") == "brazier"
  expect tab.attribute(css(".vignette.person-reeve.slant-fond .prop"), "data-prop") == "chest"
  expect tab.attribute(css(".vignette.person-ferryman.slant-own .prop"), "data-prop") == "iron_bar"

  // Jory only heard about the chest, from Maren.
  expect tab.count(css(".hearsay")) == 1
  expect tab.attribute(css(".hearsay.person-reeve .teller"), "data-teller") == "builder"
}

test "only the narrator's home and the places that they speak of are drawn in full" {
  tab = open_book("bb", 3)
  pick(tab, :ferryman)
  expect tab.count(css(".noticed")) == 3
  expect tab.count(css(".noticed.site-ferry, .noticed.site-lodge, .noticed.site-hall")) == 3
  pick(tab, :miller)
  expect tab.count(css(".noticed")) == 2
  expect tab.count(css(".noticed.site-mill, .noticed.site-meadow")) == 2
}

test "a pin stands over the place where its scene happened, from either bank" {
  // The ferry is 640 from the left for Maren, so it's 160 from the left for Jory.
  tab = open_book("bbfbf", 1)
  expect tab.attribute(css(".plate > .pin", text: "1"), "transform") == "translate(640 190)"
  tab.click("The Fall")
  expect tab.attribute(css(".plate > .pin", text: "2"), "transform") == "translate(160 190)"
}

test "the drawing's description doesn't have Jory see what he only heard of" {
  tab = open_book("bbf", 3)
  expect tab.attribute(css(".plate"), "aria-label")
    == "The Arch, as Jory tells it. Maren burns her own drawings. Heard from Maren: Aldous carries off the bridge chest. Jory is under the arch with an iron bar."
}
