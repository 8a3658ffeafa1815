import random
import test_tabs { BrowserTab, css, open_tab }
import ./place { Place }
import ./playing { cut, open_book, recast, tell }
import ./rules/commission { Commission }
import ./rules/story { Person }
import ./words/briefs

with test_tabs

test "a commission opens the book of the village that was chosen" {
  tab = open_tab("/")
  expect tab.is_visible("Village 1: Alderford") and tab.count(css(".previous")) == 0
  tab.click("Withymere →")

  // survey.tests counts these 807 by reading every edition from the start.
  expect tab.texts(css(".odds")).first() == "Gentle · 807 of 15,625 unmarked editions"
  tab.click(css("h3", text: "The Last-Page Twist"))
  expect tab.address() == "/?village=2&commission=twist&told=&page=1"
  tab.click("Whose Side of the Bridge")
  expect tab.is_visible("Village 2: Withymere")
}

test "a commission that no edition earns can't be taken" {
  tab = open_tab("/?village=6")
  expect tab.texts(css(".offer:not([href]) h3")) == ["Forgive the Builder"]
  expect tab.is_visible("No unmarked edition of this village earns it")
}

test "a bookmark opens its book, even if no unmarked edition earns the commission" {
  set_time_limit(120s)
  card = css(".offer", showing: "Nothing but the Truth")
  tab = open_tab("/?village=3")
  expect tab.attribute(card, "href") is none
  tab.visit("/?village=3&commission=truth&told=bbbm&page=4")
  cut(tab, 1)
  tab.click("Whose Side of the Bridge")
  for _ in 0..2 {
    for by_keyboard in [false, true] {
      expect tab.has_text(card, "At chapter 5, 1 mark")
      expect tab.has_text(card, "No unmarked edition of this village earns it")
      if by_keyboard { tab.press_in(card, "enter") } else { tab.click(card) }
      expect tab.address() == "/?village=3&commission=truth&told=bbbm&marks=41&page=5"
      tab.back()
    }

    tab.reload()
  }

  // Once the book is finished, the card closes again.
  tab.click(card)
  tab.click("The Arch")
  recast(tab, :reeve)
  tab.click("The Fall")
  tell(tab, :builder)
  tab.click("Next chapter")
  tell(tab, :miller)
  tab.click("Read the review")
  expect tab.texts(css(".stamp")) == ["Earned 1 mark"]
  tab.click("Whose Side of the Bridge")
  expect tab.has_text(card, "✓ Earned") and tab.count(css(".bookmark")) == 0
  expect tab.attribute(card, "href") is none
  tab.click("Nothing but the Truth, earned, 1 mark")
  expect tab.address() == "/?village=3&commission=truth&told=bbrmbm&marks=41&page=7"
}

// A book of this many chapters, by any narrators and with any marks.
fn any_book(edit rng: random.Rng, village: Int, commission: Commission, chapters: Int) -> Place {
  var told = "", marks = ""
  for chapter in 1..=chapters {
    told.add(Person.all[rng.below(5)].name.first_bytes(1))
    if rng.below(3) == 0 { marks.add("{chapter}{rng.below(3) + 1}.") }
  }

  Place.parse("{village}", commission.name, told, "", marks: marks)
}

fn saved_as(field: Str, book: Place) -> Text {
  narrators = book.edition.map(choice => "\"{choice.narrator.name}\"").join(",")
  "\"{field}\":[{narrators}],\"{field}_marks\":\"{place.write_marks(book.edition)}\""
}

test "every saved book on the title page opens from it, whether or not its commission is offered" {
  set_time_limit(120s)
  (village, closed) = each((3, Commission.truth), (6, Commission.mercy))
  var rng = random.new(village)
  tab = open_tab("/?village={village}")
  for commission in Commission.all {
    card = css(".offer", showing: briefs.title(commission))
    for chapters in 0..story.chapter_count {
      half_told = any_book(edit rng, village, commission, chapters)
      finished = any_book(edit rng, village, commission, story.chapter_count)
      saved = "{saved_as("unfinished", half_told)},{saved_as("finished", finished)}"
      tab.store(
        :local,
        "shelf",
        `{"books":{"` + "{village}/{commission.name}" + `":{` + saved + "}}}",
      )

      expect tab.count(css(".bookmark")) == min(chapters, 1)
      expect tab.has_text(card, "No unmarked edition") == (commission == closed)
      opens = chapters > 0 or commission != closed
      expect tab.attribute(card, "href") == if opens { some("{half_told.href()}") } else { none }
      expect tab.attribute(css(".finished a"), "href") == "{finished.href()}"
    }
  }
}

test "the road ends at the last village" {
  tab = open_tab("/?village=9999")
  expect tab.count(css(".previous")) == 1 and tab.count(css(".next")) == 0
}

test "a half-told book is waiting on the title page, under its own commission" {
  tab = open_book("b", 2, commission: "twist")
  tell(tab, :girl)
  tab.visit("/")
  expect tab.texts(css(".bookmark")) == ["At chapter 3"]
  tab.click(css("h3", text: "The Last-Page Twist"))
  expect tab.address().ends_with("commission=twist&told=bg&page=3")
}

test "a finished edition can be opened again from the title page" {
  tab = open_book("bbfrr", 6)
  tell(tab, :builder)
  tab.visit("/")
  expect tab.texts(css(".finished span, .finished a")) == ["Forgive the Builder", "earned"]
  tab.click("Forgive the Builder, earned")
  expect tab.address().ends_with("commission=mercy&told=bbfrrb&page=7")
}

test "a book that an earlier release saved can be finished, which takes out its bookmark" {
  tab = open_tab("/")
  tab.store(
    :local,
    "shelf",
    `{"books":{"1/mercy":{"is_earned":true,"unfinished":["girl","girl","girl","girl","girl"]}}}`,
  )
  tab.reload()
  expect tab.texts(css(".bookmark")) == ["At chapter 6"] and tab.count(css(".finished")) == 0
  tab.click(css("h3", text: "Forgive the Builder"))
  tell(tab, :girl)
  tab.visit("/")
  expect tab.count(css(".bookmark")) == 0 and tab.count(css(".seal")) == 1
  expect tab.count(css(".finished a")) == 1
}

test "revising a finished edition leaves a half-told book where it was" {
  tab = open_book("gg", 3)
  tell(tab, :builder)
  tab.visit("/?commission=mercy&told=ffffff&page=1")
  recast(tab, :builder)
  tab.visit("/")
  expect tab.texts(css(".bookmark")) == ["At chapter 4"]
}

test "a commission stays earned in its village, even if the book is then spoiled" {
  tab = open_book("bbfrr", 6)
  tell(tab, :builder)
  recast(tab, :ferryman)
  tab.click("Read the review")
  expect tab.is_visible("Returned")
  tab.visit("/")
  expect tab.texts(css(".offer:has(.seal) h3")) == ["Forgive the Builder"]
  expect tab.count(css(".bookmark")) == 0
  tab.click("Withymere →")
  expect tab.count(css(".seal")) == 0
}

// Follows each link under "Your editions", and gives its mark, its book and the stamp on its
// review.
fn editions(tab: BrowserTab) -> List<Text> {
  var found = List<Text>()
  tab.visit("/")
  for mark in tab.texts(css(".finished a")) {
    tab.click(css(".finished a", text: mark))
    book = tab.address().replace("/?village=1&commission=truth&told=", "").replace("&page=7", "")
    found.push("{mark} {book} {tab.texts(css(".stamp")).join("")}")
    tab.back()
  }

  found
}

test "the winning book stays on the title page until the player casts another winner" {
  set_time_limit(120s)
  tab = open_book("bbbbr", 6, commission: "truth")
  tell(tab, :girl)
  recast(tab, :builder)
  tab.reload()
  expect editions(tab) == ["earned bbbbrg Earned", "returned bbbbrb Returned"]
  expect tab.texts(css(".offer:has(.seal) h3")) == ["Nothing but the Truth"]

  tab.visit("/?commission=truth&told=ffffff&page=1")
  recast(tab, :builder)
  expect editions(tab) == ["earned bbbbrg Earned", "returned bfffff Returned"]

  // This one wins too, but it's only being read.
  tab.visit("/?commission=truth&told=bbbbmg")
  expect tab.texts(css(".stamp")) == ["Earned"]
  expect editions(tab) == ["earned bbbbrg Earned", "returned bfffff Returned"]

  tab.visit("/?commission=truth&told=bbbbrg&page=5")
  recast(tab, :miller)
  expect editions(tab) == ["earned bbbbmg Earned"]
}

// The release that wrote this kept one finished book. It wins if Nell tells its last chapter.
fn open_old_save(last: Person) -> BrowserTab {
  tab = open_tab("/")
  tab.store(
    :local,
    "shelf",
    `{"books":{"1/truth":{"is_earned":true,"unfinished":["girl"],"finished":`
      + `["builder","builder","builder","builder","reeve","`
      + last.name
      + `"]}}}`,
  )
  tab.reload()
  expect tab.texts(css(".marks b")) == ["At chapter 2", "✓ Earned"]
  tab
}

test "an old save's finished book is kept as the winner if it earns its commission" {
  tab = open_old_save(:girl)
  expect editions(tab) == ["earned bbbbrg Earned"]
  tab.visit("/?commission=truth&told=ffffff&page=1")
  recast(tab, :builder)
  expect editions(tab) == ["earned bbbbrg Earned", "returned bfffff Returned"]
  expect tab.texts(css(".marks b")) == ["At chapter 2", "✓ Earned"]
}

test "an old save's seal doesn't make a winner of a book that was returned" {
  tab = open_old_save(:builder)
  expect editions(tab) == ["returned bbbbrb Returned"]
  tab.visit("/?commission=truth&told=ffffff&page=1")
  recast(tab, :builder)
  expect editions(tab) == ["returned bfffff Returned"] and tab.count(css(".seal")) == 1
}

test "a book that loses in one tab spares the winner that was just cast in another" {
  loser = open_book("fffff", 6, commission: "truth")
  winner = open_book("bbbbr", 6, commission: "truth")
  tell(winner, :girl)
  tell(loser, :ferryman)
  expect editions(winner) == ["earned bbbbrg Earned", "returned ffffff Returned"]
}

test "twelve editions each have a name and room of their own, on a phone too" {
  set_time_limit(120s)
  tab = open_tab("/")
  for (commission, start, last) in [
    ("mercy", "bbbrb", Person.builder),
    ("truth", "bbbbr", :girl),
    ("twist", "bbbrb", :ferryman),
    ("whitewash", "bbmrm", :girl),
    ("elegy", "bbbbm", :reeve),
    ("sensation", "bbgmr", :ferryman),
  ] {
    tab.visit("/?commission={commission}&told={start}")
    tell(tab, last)
    tab.visit("/?commission={commission}&told=fffff")
    tell(tab, :ferryman)
  }

  tab.visit("/")
  for title in tab.texts(css(".offer h3")) {
    expect tab.is_visible("{title}, earned") and tab.is_visible("{title}, returned")
  }

  tab.resize(1280, 800)
  expect tab.bounding_box(css("main")).height <= 800.0
  for width in [1280, 1000, 390, 320] {
    tab.resize(width, 800)
    links = tab.bounding_boxes(css(".finished a"))
    expect links.size == 12 and not tab.overflows_horizontally(css("html"))
    for i, title in tab.bounding_boxes(css(".finished span")) {
      (earned, returned) = (links[2 * i], links[2 * i + 1])
      expect earned.y == returned.y and earned.height >= 24.0 and title.height <= earned.height
      expect title.x + title.width <= earned.x and earned.x + earned.width + 8.0 <= returned.x
    }
  }
}

// Each link under "Your editions", with the book that it leads to.
fn links(tab: BrowserTab) -> List<Text> {
  tab.visit("/")
  List.filled_by(tab.count(css(".finished a")), i => {
    link = css(".finished a:nth-of-type({i + 1})")
    href = tab.attribute(link, "href") else ""
    book = href.replace("?village=1&commission=mercy&told=", "").replace("&page=7", "")
    "{tab.texts(link).join("")}: {book}"
  })
}

test "a marked book earns its commission, but never displaces a winner with fewer marks" {
  set_time_limit(120s)
  tab = open_book("bbbbrb", 7, marks: "43")
  expect tab.texts(css(".stamp")) == ["Earned 1 mark"]
  expect links(tab) == [] and tab.count(css(".seal")) == 0

  tab.visit("/?commission=mercy&told=bbbbrb&page=4")
  cut(tab, 3)
  expect links(tab) == ["earned 1 mark: bbbbrb&marks=43"] and tab.count(css(".seal")) == 1

  tab.click("Forgive the Builder, earned, 1 mark")
  tab.click("The Arch")
  cut(tab, 3)
  tab.reload()
  expect links(tab) == ["earned 1 mark: bbbbrb&marks=43", "earned 2 marks: bbbbrb&marks=33.43"]

  tab.click("Forgive the Builder, earned, 2 marks")
  expect tab.texts(css(".stamp")) == ["Earned 2 marks"]
  tab.click("The Rain")
  recast(tab, :reeve)
  expect links(tab) == ["earned 1 mark: bbbrrb&marks=33"]

  tab.visit("/?commission=mercy&told=bbbrrb&marks=33&page=3")
  tab.click("Rub out the mark")
  expect links(tab) == ["earned: bbbrrb"]
}

test "a half-told book keeps its marks, and finishing it takes out its bookmark" {
  tab = open_book("bbbbr", 4)
  cut(tab, 3)
  tab.visit("/")
  expect tab.texts(css(".bookmark")) == ["At chapter 6, 1 mark"]
  tab.click(css("h3", text: "Forgive the Builder"))
  expect tab.address().ends_with("told=bbbbr&marks=43&page=6")
  tell(tab, :builder)
  expect links(tab) == ["earned 1 mark: bbbbrb&marks=43"] and tab.count(css(".bookmark")) == 0
}

test "a winner that was saved before there was a pencil stays ahead of a marked one" {
  tab = open_book("bbbbrb", 4)
  tab.store(
    :local,
    "shelf",
    `{"books":{"1/mercy":{"is_earned":true,"unfinished":[],`
      + `"finished":["girl","girl","girl","girl","girl","girl"],`
      + `"winner":["builder","builder","builder","reeve","reeve","builder"]}}}`,
  )
  cut(tab, 3)
  expect links(tab) == ["earned: bbbrrb", "earned 1 mark: bbbbrb&marks=43"]
}

test "a marked winner in one tab spares the unmarked one that was just cast in another" {
  marked = open_book("bbbbrb", 4)
  clean = open_book("bbbrr", 6)
  tell(clean, :builder)
  cut(marked, 3)
  expect links(clean) == ["earned: bbbrrb", "earned 1 mark: bbbbrb&marks=43"]
}

test "six rows of marked editions fit a laptop's window, and a phone's width" {
  set_time_limit(120s)
  tab = open_tab("/")
  told = `["girl","girl","girl","girl","girl","girl"]`
  record = `{"winner":` + told + `,"finished":` + told + `,"finished_marks":"31.41.51"}`
  books = Commission.all.map(commission => "\"1/{commission.name}\":{record}")
  tab.store(:local, "shelf", `{"books":{` + books.join(",") + "}}")
  tab.resize(1280, 800)
  expect tab.texts(css(".finished small")) == List.filled(6, "3 marks")
  expect tab.bounding_box(css("main")).height <= 800.0
  tab.resize(320, 800)
  expect not tab.overflows_horizontally(css("html"))
}

test "the title page counts unmarked editions, whatever marks its address has" {
  tab = open_tab("/?told=bbbbrb&marks=43")
  expect tab.texts(css(".odds")).first() == "Gentle · 1,231 of 15,625 unmarked editions"
}

test "reading a friend's winning edition earns nothing" {
  tab = open_book("bbfrrb", 7)
  tab.click("Take another commission")
  expect tab.count(css(".offer")) == 6 and tab.count(css(".seal")) == 0
}

test "two tabs keep each other's bookmarks" {
  first = open_book("", 1)
  second = open_book("b", 2, commission: "elegy")
  tell(first, :girl)
  tell(second, :reeve)
  first.click("Whose Side of the Bridge")
  expect first.texts(css(".bookmark")) == ["At chapter 2", "At chapter 3"]
}

test "the game goes on when nothing can be saved" {
  tab = open_book("", 1)
  tab.set_storage_full(true)
  tell(tab, :girl)
  expect tab.is_disabled("Nell has told it")
}
