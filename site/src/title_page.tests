// The title page with nothing saved. saving.tests has the rest.
import test_tabs { css, open_tab }

with test_tabs

test "a commission opens the book of the village that was chosen" {
  tab = open_tab("/")
  expect tab.is_visible("Village 1: Alderford") and tab.count(css(".previous")) == 0
  tab.click("Withymere →")

  // survey.tests counts these 807 by reading every edition from the start.
  expect tab.texts(css(".odds")).first() == "Gentle · 807 of 15,625 unmarked editions"
  tab.click(css("h3", text: "The Last-Page Twist"))
  expect tab.address() == "/?village=2&commission=twist&told=&page=1"
  tab.click("Whose Side of the Bridge")
  expect tab.is_visible("Village 2: Withymere")
}

test "a commission that no edition earns can't be taken" {
  tab = open_tab("/?village=6")
  expect tab.texts(css(".offer:not([href]) h3")) == ["Forgive the Builder"]
  expect tab.is_visible("No unmarked edition of this village earns it")
}

test "the road ends at the last village" {
  tab = open_tab("/?village=9999")
  expect tab.count(css(".previous")) == 1 and tab.count(css(".next")) == 0
}

test "each card says how hard its commission is, and how many unmarked editions earn it" {
  tab = open_tab("/")
  cards = [
    ("Forgive the Builder", "Gentle · 1,231"),
    ("Nothing but the Truth", "Hard · 56"),
    ("The Last-Page Twist", "Gentle · 1,282"),
    ("A Convenient Villain", "Tricky · 507"),
    ("An Elegy for Everyone", "Hard · 60"),
    ("The Page-Turner", "Tricky · 315"),
  ]
  expect tab.texts(css(".offer h3")) == cards.map(((title, _)) => "{title}")
  expect tab.texts(css(".odds")) == cards.map(((_, odds)) => "{odds} of 15,625 unmarked editions")
}

test "the title page counts unmarked editions, whatever marks its address has" {
  tab = open_tab("/?told=bbbbrb&marks=43")
  expect tab.texts(css(".odds")).first() == "Gentle · 1,231 of 15,625 unmarked editions"
}
