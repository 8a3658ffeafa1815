// The steps that the page tests share. By default they play village 1, where Jory is the culprit.
import json { Json }
import test_tabs { BrowserTab, TestFile, css, open_tab }
import ./rules/commission { Commission }
import ./rules/story { Person }

pub fn open_book(
  told: Str,
  page: Int,
  commission: Str = "mercy",
  village: Int = 1,
  marks: Str = "",
) -> BrowserTab {
  marked = if marks.is_empty() { "" } else { "&marks={marks}" }
  open_tab("/?village={village}&commission={commission}&told={told}{marked}&page={page}")
}

// Looks at a witness's draft.
pub fn pick(tab: BrowserTab, narrator: Person) {
  tab.click("{narrator.first_name} the {narrator.trade}")
}

// Gives the open chapter its first narrator.
pub fn tell(tab: BrowserTab, narrator: Person) {
  pick(tab, narrator)
  tab.click("Let {narrator.first_name} tell it")
}

// Gives the open chapter to someone else.
pub fn recast(tab: BrowserTab, narrator: Person) {
  pick(tab, narrator)
  tab.click("Let {narrator.first_name} tell it instead")
}

// Opens the pencil's dialog, and picks a passage in it.
pub fn strike(tab: BrowserTab, passage: Int) {
  tab.click("Use the blue pencil")
  tab.click(css(".marking label:nth-of-type({passage}) input"))
}

pub fn cut(tab: BrowserTab, passage: Int) {
  strike(tab, passage)
  tab.click("Cut passage {passage}")
}

// The words of each hint that's on the screen.
pub fn hints(tab: BrowserTab) -> List<Text> { tab.texts(css(".toast span")) }

pub fn ask_for_hint(tab: BrowserTab) -> List<Text> {
  tab.click("Ask for a hint")
  hints(tab)
}

pub fn download(tab: BrowserTab) -> TestFile {
  tab.click("Download the text")
  [file] = tab.downloads() else panic("one file is downloaded")
  file
}

// Copies the link to a finished edition, and opens it in someone else's browser.
pub fn follow_copied_link(tab: BrowserTab) -> BrowserTab {
  tab.click("Copy a link to it")
  (_, some(query)) = (tab.copied() else "").cut('?') else panic("the link has a query")
  open_tab("/?{query}", browser: "friend")
}

// One column of "What really happened", counting from 1.
pub fn chronicle_column(tab: BrowserTab, number: Int) -> List<Text> {
  tab.texts(css("tbody td:nth-child({number}) > span"))
}

// What's stored for one commission. A field that's none is left out, as in the older forms of save.
// This is apart from the shelf's own type, so that it doesn't follow a change to that.
pub data Save {
  is_earned: Bool? = none,
  unfinished: List<Person>? = none,
  finished: List<Person>? = none,
  winner: List<Person>? = none,
  unfinished_marks: Text? = none,
  finished_marks: Text? = none,
}

data Stored { books: Map<Text, Save> }
Stored is Json

// Replaces all that the browser has stored, giving each of these commissions the same save.
pub fn store_saves(tab: BrowserTab, commissions: [Commission], save: Save, village: Int = 1) {
  books = Map.of(commissions, commission => ("{village}/{commission.name}", save))
  tab.store(:local, "shelf", json.encode(Stored { books }))
}
