// The title page with nothing saved. saving.tests has the rest.
import test_tabs { css, open_tab }
import ./playing { Save, narrators, store_saves, tell }
import ./rules/commission { Commission }
import ./rules/story { Person }

with test_tabs

test "a commission opens the book of the village that was chosen" {
  tab = open_tab("/")
  expect tab.is_visible("Village 1: Alderford") and tab.count(css(".previous")) == 0
  tab.click("Withymere →")

  // survey.tests counts these 807 by reading every edition from the start.
  expect tab.texts(css(".odds")).first() == "Gentle · 807 of 15,625 unmarked editions"
  tab.click(css("h3", text: "The Last-Page Twist"))
  expect tab.address() == "/?village=2&commission=twist&told=&page=1"
  tab.click("Whose Side of the Bridge")
  expect tab.is_visible("Village 2: Withymere")
}

test "a commission that no edition earns can't be taken" {
  tab = open_tab("/?village=6")
  expect tab.texts(css(".offer:not([href]) h3")) == ["Forgive the Builder"]
  expect tab.is_visible("No unmarked edition of this village earns it")
}

test "the road ends at the last village" {
  tab = open_tab("/?village=9999")
  expect tab.count(css(".previous")) == 1 and tab.count(css(".next")) == 0
}

test "the title page counts unmarked editions, whatever marks its address has" {
  tab = open_tab("/?told=bbbbrb&marks=43")
  expect tab.texts(css(".odds")).first() == "Gentle · 1,231 of 15,625 unmarked editions"
}

test "twelve editions each have a name and room of their own, on a phone too" {
  set_time_limit(120s)
  tab = open_tab("/")
  for (commission, start, last) in [
    ("mercy", "bbbrb", Person.builder),
    ("truth", "bbbbr", :girl),
    ("twist", "bbbrb", :ferryman),
    ("whitewash", "bbmrm", :girl),
    ("elegy", "bbbbm", :reeve),
    ("sensation", "bbgmr", :ferryman),
  ] {
    tab.visit("/?commission={commission}&told={start}")
    tell(tab, last)
    tab.visit("/?commission={commission}&told=fffff")
    tell(tab, :ferryman)
  }

  tab.visit("/")
  for title in tab.texts(css(".offer h3")) {
    expect tab.is_visible("{title}, earned") and tab.is_visible("{title}, returned")
  }

  tab.resize(1280, 800)
  expect tab.bounding_box(css("main")).height <= 800.0
  for width in [1280, 1000, 390, 320] {
    tab.resize(width, 800)
    links = tab.bounding_boxes(css(".finished a"))
    expect links.size == 12 and not tab.overflows_horizontally(css("html"))
    for i, title in tab.bounding_boxes(css(".finished span")) {
      (earned, returned) = (links[2 * i], links[2 * i + 1])
      expect earned.y == returned.y and earned.height >= 24.0 and title.height <= earned.height
      expect title.x + title.width <= earned.x and earned.x + earned.width + 8.0 <= returned.x
    }
  }
}

test "six rows of marked editions fit a laptop's window, and a phone's width" {
  set_time_limit(120s)
  tab = open_tab("/")
  told = narrators("gggggg")
  store_saves(tab, Commission.all, Save {
    winner: told,
    finished: told,
    finished_marks: "31.41.51",
  })

  tab.resize(1280, 800)
  expect tab.texts(css(".finished small")) == List.filled(6, "3 marks")
  expect tab.bounding_box(css("main")).height <= 800.0
  tab.resize(320, 800)
  expect not tab.overflows_horizontally(css("html"))
}
