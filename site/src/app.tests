import test_tabs { css, open_tab }

with test_tabs

test "each witness has their own draft of a chapter" {
  tab = open_tab("/?commission=mercy")
  expect tab.is_visible("Chapter 1, told by Maren Holt")
  tab.click("Jory the ferryman")
  expect tab.is_visible("Chapter 1, told by Jory Pike")
  expect tab.has_text(css(".opening"), "March. River high and brown.")
}
