// What the browser saves, as the title page shows it: bookmarks, seals and "Your editions".
import random
import test_tabs { BrowserTab, css, open_tab }
import ./notation { parse_narrators, write_marks }
import ./place { Address, Place }
import ./playing { Save, cut, open_book, recast, store_saves, tell }
import ./rules/commission { Commission }
import ./rules/story { Person }
import ./words/briefs

with test_tabs

// Follows each link under "Your editions", and expects a review in village 1 whose stamp agrees
// with it. Gives the link's words, and then that review's commission, narrators and any marks.
fn your_editions(tab: BrowserTab) -> List<Text> {
  var found = List<Text>()
  tab.visit("/")
  for row in 1..=tab.count(css(".finished li")) {
    links = ".finished li:nth-child({row}) a"
    for i, words in tab.texts(css(links)) {
      tab.click(css("{links}:nth-of-type({i + 1})"))
      expect tab.texts(css(".stamp")) == [words[..1].upper_ascii() + words[1..]]
      led_to = tab.address().strip_prefix("/?village=1&commission=")?.strip_suffix("&page=7")
        else panic("it leads to {tab.address()}")
      found.push("{words}: {led_to.replace("&told=", " ").replace("&marks=", " ")}")
      tab.back()
    }
  }

  found
}

// Bookmarks.

test "a half-told book is waiting on the title page, under its own commission" {
  tab = open_book("b", 2, commission: "twist")
  tell(tab, :girl)
  tab.visit("/")
  expect tab.texts(css(".bookmark")) == ["At chapter 3"]
  tab.click(css("h3", text: "The Last-Page Twist"))
  expect tab.address().ends_with("commission=twist&told=bg&page=3")
}

test "a half-told book keeps its marks, and finishing it takes out its bookmark" {
  tab = open_book("bbbbr", 4)
  cut(tab, 3)
  tab.visit("/")
  expect tab.texts(css(".bookmark")) == ["At chapter 6, 1 mark"]
  tab.click(css("h3", text: "Forgive the Builder"))
  expect tab.address().ends_with("told=bbbbr&marks=43&page=6")
  tell(tab, :builder)
  expect your_editions(tab) == ["earned 1 mark: mercy bbbbrb 43"]
    and tab.count(css(".bookmark")) == 0
}

test "revising a finished edition leaves a half-told book where it was" {
  tab = open_book("gg", 3)
  tell(tab, :builder)
  tab.visit("/?commission=mercy&told=ffffff&page=1")
  recast(tab, :builder)
  tab.visit("/")
  expect tab.texts(css(".bookmark")) == ["At chapter 4"]
}

test "a friend's link leaves the bookmark until it's changed, and Back doesn't undo that" {
  tab = open_book("gg", 3)
  tell(tab, :builder)
  tab.visit("/?village=1&commission=mercy&told=f")
  tab.click("Whose Side of the Bridge")
  expect tab.texts(css(".bookmark")) == ["At chapter 4"]

  tab.back()
  tell(tab, :builder)
  tab.back()
  expect tab.address() == "/?village=1&commission=mercy&told=f"
  tab.click("Whose Side of the Bridge")
  expect tab.texts(css(".bookmark")) == ["At chapter 3"]
  tab.click(css("h3", text: "Forgive the Builder"))
  expect tab.address() == "/?village=1&commission=mercy&told=fb&page=3"
}

test "a bookmark opens its book, even if no unmarked edition earns the commission" {
  set_time_limit(120s)
  card = css(".offer", showing: "Nothing but the Truth")
  tab = open_tab("/?village=3")
  expect tab.attribute(card, "href") is none
  tab.visit("/?village=3&commission=truth&told=bbbm&page=4")
  cut(tab, 1)
  tab.click("Whose Side of the Bridge")
  for _ in 0..2 {
    for by_keyboard in [false, true] {
      expect tab.has_text(card, "At chapter 5, 1 mark")
      expect tab.has_text(card, "No unmarked edition of this village earns it")
      if by_keyboard { tab.press_in(card, "enter") } else { tab.click(card) }
      expect tab.address() == "/?village=3&commission=truth&told=bbbm&marks=41&page=5"
      tab.back()
    }

    tab.reload()
  }

  // Once the edition is finished, the card closes again.
  tab.click(card)
  tab.click("The Arch")
  recast(tab, :reeve)
  tab.click("The Fall")
  tell(tab, :builder)
  tab.click("Next chapter")
  tell(tab, :miller)
  tab.click("Read the review")
  expect tab.texts(css(".stamp")) == ["Earned 1 mark"]
  tab.click("Whose Side of the Bridge")
  expect tab.has_text(card, "✓ Earned") and tab.count(css(".bookmark")) == 0
  expect tab.attribute(card, "href") is none
  tab.click("Nothing but the Truth, earned, 1 mark")
  expect tab.address() == "/?village=3&commission=truth&told=bbrmbm&marks=41&page=7"
}

// The end of an edition of this many chapters, by any narrators and with any marks.
fn any_place(edit rng: random.Rng, village: Int, commission: Commission, chapters: Int) -> Place {
  var told = "", marks = ""
  for chapter in 1..=chapters {
    told.add(Person.all[rng.below(5)].name.first_bytes(1))
    if rng.below(3) == 0 { marks.add("{chapter}{rng.below(3) + 1}.") }
  }

  Place.parse(Address { village: "{village}", commission: commission.name, told, marks })
}

test "every saved book on the title page opens from it, whether or not its commission is offered" {
  set_time_limit(120s)
  (village, closed) = each((3, Commission.truth), (6, Commission.mercy))
  var rng = random.new(village)
  tab = open_tab("/?village={village}")
  for commission in Commission.all {
    card = css(".offer", showing: briefs.title(commission))
    for chapters in 0..story.chapter_count {
      half_told = any_place(edit rng, village, commission, chapters)
      finished = any_place(edit rng, village, commission, story.chapter_count)
      save = Save {
        unfinished: half_told.edition.map(choice => choice.narrator),
        finished: finished.edition.map(choice => choice.narrator),
        unfinished_marks: write_marks(half_told.edition),
        finished_marks: write_marks(finished.edition),
      }

      store_saves(tab, [commission], save, village: village)
      expect tab.count(css(".bookmark")) == min(chapters, 1)
      expect tab.has_text(card, "No unmarked edition") == (commission == closed)
      opens = chapters > 0 or commission != closed
      expect tab.attribute(card, "href") == if opens { some("{half_told.href()}") } else { none }
      expect tab.attribute(css(".finished a"), "href") == "{finished.href()}"
    }
  }
}

// Seals and finished editions.

test "a finished edition can be opened again from the title page" {
  tab = open_book("bbfrr", 6)
  tell(tab, :builder)
  tab.visit("/")
  expect tab.texts(css(".finished span, .finished a")) == ["Forgive the Builder", "earned"]
  tab.click("Forgive the Builder, earned")
  expect tab.address().ends_with("commission=mercy&told=bbfrrb&page=7")
}

test "reading a friend's winning edition earns nothing" {
  tab = open_book("bbfrrb", 7)
  tab.click("Take another commission")
  expect tab.count(css(".offer")) == 6 and tab.count(css(".seal")) == 0
}

test "a commission stays earned in its village, even if the book is then spoiled" {
  tab = open_book("bbfrr", 6)
  tell(tab, :builder)
  recast(tab, :ferryman)
  tab.click("Read the review")
  expect tab.is_visible("Returned")
  tab.visit("/")
  expect tab.texts(css(".offer:has(.seal) h3")) == ["Forgive the Builder"]
  expect tab.count(css(".bookmark")) == 0
  tab.click("Withymere →")
  expect tab.count(css(".seal")) == 0
}

test "the winning book stays on the title page until the player casts another winner" {
  set_time_limit(120s)
  tab = open_book("bbbbr", 6, commission: "truth")
  tell(tab, :girl)
  recast(tab, :builder)
  tab.reload()
  expect your_editions(tab) == ["earned: truth bbbbrg", "returned: truth bbbbrb"]
  expect tab.texts(css(".offer:has(.seal) h3")) == ["Nothing but the Truth"]

  tab.visit("/?commission=truth&told=ffffff&page=1")
  recast(tab, :builder)
  expect your_editions(tab) == ["earned: truth bbbbrg", "returned: truth bfffff"]

  // This one wins too, but it's only being read.
  tab.visit("/?commission=truth&told=bbbbmg")
  expect tab.texts(css(".stamp")) == ["Earned"]
  expect your_editions(tab) == ["earned: truth bbbbrg", "returned: truth bfffff"]

  tab.visit("/?commission=truth&told=bbbbrg&page=5")
  recast(tab, :miller)
  expect your_editions(tab) == ["earned: truth bbbbmg"]
}

test "a marked book earns its commission, but never displaces a winner with fewer marks" {
  set_time_limit(120s)
  tab = open_book("bbbbrb", 7, marks: "43")
  expect tab.texts(css(".stamp")) == ["Earned 1 mark"]
  expect your_editions(tab) == [] and tab.count(css(".seal")) == 0

  tab.visit("/?commission=mercy&told=bbbbrb&page=4")
  cut(tab, 3)
  expect your_editions(tab) == ["earned 1 mark: mercy bbbbrb 43"] and tab.count(css(".seal")) == 1

  tab.click("Forgive the Builder, earned, 1 mark")
  tab.click("The Arch")
  cut(tab, 3)
  tab.reload()
  expect your_editions(tab)
    == ["earned 1 mark: mercy bbbbrb 43", "earned 2 marks: mercy bbbbrb 33.43"]

  tab.click("Forgive the Builder, earned, 2 marks")
  expect tab.texts(css(".stamp")) == ["Earned 2 marks"]
  tab.click("The Rain")
  recast(tab, :reeve)
  expect your_editions(tab) == ["earned 1 mark: mercy bbbrrb 33"]

  tab.visit("/?commission=mercy&told=bbbrrb&marks=33&page=3")
  tab.click("Rub out the mark")
  expect your_editions(tab) == ["earned: mercy bbbrrb"]
}

// The forms of save, which shelf.stet lists.

// If this stops matching, what players have saved may no longer open.
const stored_today = """
  \{"books":\{"1/mercy":\{"is_earned":true,"unfinished":["girl","miller","ferryman"],
  "finished":["builder","builder","builder","builder","reeve","builder"],
  "winner":["builder","builder","builder","builder","reeve","builder"],
  "unfinished_marks":"21b","finished_marks":"33.43","winner_marks":"43"}}}
  """

test "today's form of save is written to the letter" {
  tab = open_book("bbbbrb", 4)
  cut(tab, 3)
  tab.click("The Arch")
  cut(tab, 3)
  tab.visit("/?commission=mercy&told=gm&marks=21b")
  tell(tab, :ferryman)
  expect tab.stored(:local, "shelf") == stored_today.replace("\n", "")
}

test "a book in the first form of save can be finished, which takes out its bookmark" {
  tab = open_tab("/")
  store_saves(tab, [:mercy], Save { is_earned: true, unfinished: parse_narrators("ggggg") })
  tab.reload()
  expect tab.texts(css(".bookmark")) == ["At chapter 6"] and tab.count(css(".finished")) == 0
  tab.click(css("h3", text: "Forgive the Builder"))
  tell(tab, :girl)
  tab.visit("/")
  expect tab.count(css(".bookmark")) == 0 and tab.count(css(".seal")) == 1
  expect tab.count(css(".finished a")) == 1
}

// This is the second form of save, with a finished edition but no winner.
fn open_old_save(finished: Str) -> BrowserTab {
  tab = open_tab("/")
  save = Save {
    is_earned: true,
    unfinished: parse_narrators("g"),
    finished: parse_narrators(finished),
  }

  store_saves(tab, [:truth], save)
  tab.reload()
  expect tab.texts(css(".marks b")) == ["At chapter 2", "✓ Earned"]
  tab
}

test "an old save's finished book is kept as the winner if it earns its commission" {
  tab = open_old_save("bbbbrg")
  expect your_editions(tab) == ["earned: truth bbbbrg"]
  tab.visit("/?commission=truth&told=ffffff&page=1")
  recast(tab, :builder)
  expect your_editions(tab) == ["earned: truth bbbbrg", "returned: truth bfffff"]
  expect tab.texts(css(".marks b")) == ["At chapter 2", "✓ Earned"]
}

test "an old save's seal doesn't make a winner of a book that was returned" {
  tab = open_old_save("bbbbrb")
  expect your_editions(tab) == ["returned: truth bbbbrb"]
  tab.visit("/?commission=truth&told=ffffff&page=1")
  recast(tab, :builder)
  expect your_editions(tab) == ["returned: truth bfffff"] and tab.count(css(".seal")) == 1
}

test "a winner that was saved before there was a pencil stays ahead of a marked one" {
  tab = open_book("bbbbrb", 4)
  save = Save {
    is_earned: true,
    unfinished: parse_narrators(""),
    finished: parse_narrators("gggggg"),
    winner: parse_narrators("bbbrrb"),
  }

  store_saves(tab, [:mercy], save)
  cut(tab, 3)
  expect your_editions(tab) == ["earned: mercy bbbrrb", "earned 1 mark: mercy bbbbrb 43"]
}

// Two tabs, and storage that fails.

test "two tabs keep each other's bookmarks" {
  first = open_book("", 1)
  second = open_book("b", 2, commission: "elegy")
  tell(first, :girl)
  tell(second, :reeve)
  first.click("Whose Side of the Bridge")
  expect first.texts(css(".bookmark")) == ["At chapter 2", "At chapter 3"]
}

test "a book that loses in one tab spares the winner that was just cast in another" {
  loser = open_book("fffff", 6, commission: "truth")
  winner = open_book("bbbbr", 6, commission: "truth")
  tell(winner, :girl)
  tell(loser, :ferryman)
  expect your_editions(winner) == ["earned: truth bbbbrg", "returned: truth ffffff"]
}

test "a marked winner in one tab spares the unmarked one that was just cast in another" {
  marked = open_book("bbbbrb", 4)
  clean = open_book("bbbrr", 6)
  tell(clean, :builder)
  cut(marked, 3)
  expect your_editions(clean) == ["earned: mercy bbbrrb", "earned 1 mark: mercy bbbbrb 43"]
}

test "the game goes on when nothing can be saved" {
  tab = open_book("", 1)
  tab.set_storage_full(true)
  tell(tab, :girl)
  expect tab.is_disabled("Nell has told it")
}

test "a save that was cut short counts as none, and the next edition is saved as usual" {
  tab = open_tab("/")
  tab.store(:local, "shelf", `{"books":{"1/mercy":{"unfinished":["gi`)
  tab.reload()
  expect tab.count(css(".offer[href]")) == 6 and tab.count(css(".bookmark, .seal, .finished")) == 0
  tab.click(css("h3", text: "Forgive the Builder"))
  tell(tab, :builder)
  tab.click("Whose Side of the Bridge")
  expect tab.texts(css(".bookmark")) == ["At chapter 2"]
  tab.reload()
  expect tab.texts(css(".bookmark")) == ["At chapter 2"]
}
