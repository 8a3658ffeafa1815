import test_tabs { css }
import ./playing { open_book, pick }

with test_tabs

test "the bridge is whole in chapters 3 and 4, and broken only after them" {
  chapter = each(1..=6)
  tab = open_book("bbbbbb", chapter)
  expect tab.count(css(".plate .whole")) == if chapter is 3 | 4 { 1 } else { 0 }
  expect tab.count(css(".plate .broken")) == if chapter >= 5 { 1 } else { 0 }
}
