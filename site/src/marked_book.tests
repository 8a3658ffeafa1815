// What the page makes of a book whose marks are already in its address.
import test_tabs { BrowserTab, css }
import ./playing { chronicle_column, download, open_book }

with test_tabs

// What "Your reader heard" says of the event with this gist.
fn heard(tab: BrowserTab, gist: Str) -> Text {
  tab.click("What really happened (spoilers)")
  row = chronicle_column(tab, 2).find(gist) else panic("it happened")
  chronicle_column(tab, 5)[row]
}

test "unmarked, the book surprises seven times and blames Jory" {
  tab = open_book("bbbbrb", 7)
  expect tab.count(css(".surprise")) == 7 and tab.texts(css(".stamp")) == ["Returned"]
  expect tab.texts(css(".suspicion")) == ["8", "2", "0", "10 ← blamed", "0"]
  expect tab.texts(css(".sympathy"))[1] == "−1"
  expect tab.has_text(css(".appendix"), "prised seven stones")
  expect heard(tab, "Jory prised stones out of the pier") == "Chapter 4"
}

test "a cut passage leaves no trace in the reader, the finished edition or its download" {
  tab = open_book("bbbbrb", 7, marks: "43")
  expect tab.count(css(".surprise")) == 6 and tab.count(css(".met")) == 2
  expect tab.texts(css(".suspicion")) == ["8 ← blamed", "2", "0", "2", "0"]
  expect tab.texts(css(".headline")) == ["“I blame Maren, and I forgive her”"]
  expect tab.count(css(".appendix .spread:nth-child(5) .vignette")) == 2
  expect tab.attribute(css(".appendix .spread:nth-child(5) .plate"), "aria-label")
    == "The Rain, as Maren tells it. Bess keeps the wheel turning for a dead man. Heard from Nell: Bess feeds the masons."

  file = download(tab)
  for shown in tab.texts(css(".passage, .remark")) { expect file.body.contains(shown) }
  for trace in [" prised", "Seven stones"] {
    expect not tab.screen().contains(trace) and not file.body.contains(trace)
  }

  expect heard(tab, "Jory prised stones out of the pier") == "Never"
}

test "with its first telling cut, a repeat gets the surprise" {
  tab = open_book("bbbbrb", 4, marks: "33")
  expect tab.texts(css(".remark"))[0].starts_with("So it was never only a wheel.")
  expect tab.count(css(".chapter > .line:nth-child(3) .surprise")) == 1
  tab.click("The Review")
  expect tab.count(css(".surprise")) == 7
  expect heard(tab, "Bess keeps the wheel turning for a dead man") == "Chapter 4"
}

test "the passages below a cut are renumbered, and worded for their new places" {
  tab = open_book("bbbbrb", 4, marks: "41")
  expect tab.texts(css(".passage[data-number='1']"))[0].starts_with("I have this from Nell")
  expect tab.texts(css(".passage[data-number='2']"))[0].starts_with("I noted another thing. Jory")
  expect tab.texts(css(".pin")) == ["1", "1", "2", "2"]
}

test "an answer is worded, drawn and judged like any passage" {
  unmarked = open_book("bbbbrb", 4).texts(css(".passage"))
  tab = open_book("bbbbrb", 4, marks: "41r")
  expect tab.texts(css(".passage"))[0].starts_with("I have an entry for September. ")
  expect tab.texts(css(".passage"))[1..] == unmarked[1..]
  expect tab.attribute(css(".vignette.person-reeve.slant-harsh .prop"), "data-prop") == "chest"
  expect tab.texts(css(".tally"))[0] == "Aldous: suspicion +5, sympathy −1"
  tab.click("The Review")
  expect tab.texts(css(".suspicion"))[1] == "7" and tab.texts(css(".sympathy"))[1] == "−2"
  expect heard(tab, "Aldous carries off the bridge chest") == "Chapter 4"
}
