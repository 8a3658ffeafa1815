// Steps that the page tests share. By default they play village 1, where Jory is the culprit.
import test_tabs { BrowserTab, css, open_tab }
import ./rules/story { Person }

pub fn open_book(
  told: Str,
  page: Int,
  commission: Str = "mercy",
  village: Int = 1,
  marks: Str = "",
) -> BrowserTab {
  marked = if marks.is_empty() { "" } else { "&marks={marks}" }
  open_tab("/?village={village}&commission={commission}&told={told}{marked}&page={page}")
}

pub fn pick(tab: BrowserTab, narrator: Person) {
  tab.click("{narrator.first_name} the {narrator.trade}")
}

pub fn tell(tab: BrowserTab, narrator: Person) {
  pick(tab, narrator)
  tab.click("Let {narrator.first_name} tell it")
}

pub fn strike(tab: BrowserTab, passage: Int) {
  tab.click("Use the blue pencil")
  tab.click(css(".marking label:nth-of-type({passage}) input"))
}

pub fn cut(tab: BrowserTab, passage: Int) {
  strike(tab, passage)
  tab.click("Cut passage {passage}")
}
