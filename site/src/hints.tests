// What a hint says, and for how long it stays on the screen.
import random
import test_tabs { BrowserTab, css, open_tab, wait }
import ./playing { ask_for_hint, hints, open_book, pick, recast }
import ./rules/story { Person }

with test_tabs

const earned = "You’ve earned it. Don’t change a word."
const go_back = "It can’t be done as it stands. Go back and"
const recast_the_rain = "{go_back} give chapter 4 to Aldous."

test "a hint says whether the book can still earn its commission" {
  fresh = open_book("", 1, commission: "twist")
  expect ask_for_hint(fresh) == ["It can still be done. Try giving chapter 1 to Maren."]

  // Maren gives the cause away in chapter 4.
  spoiled = open_book("bbfb", 5, commission: "twist")
  expect ask_for_hint(spoiled) == ["{go_back} give chapter 4 to Aldous."]

  hopeless = open_tab("/?village=6&commission=mercy")
  expect ask_for_hint(hopeless) == ["No unmarked edition of this village earns this commission."]
}

test "a hint keeps the marks if any edition with them wins, and otherwise gives up the latest" {
  (commission, marks, hint) = each(
    ("whitewash", "43", "{go_back} give chapter 2 to Aldous."),
    ("truth", "33", "{go_back} give chapter 6 to Nell."),
    ("truth", "33.43", "{go_back} rub out the mark in chapter 4."),
    ("truth", "43.33", "{go_back} rub out the mark in chapter 4."),
    ("mercy", "43", "{earned}"),
  )
  tab = open_book("bbbbrb", 4, commission: commission, marks: marks)
  expect ask_for_hint(tab) == [hint]
}

test "a hint goes with the mark that it counted on, and the next leaves the pencil clear" {
  set_time_limit(120s)
  tab = open_book("bbbbrb", 4, marks: "43")
  tab.resize(1280, 800)
  expect ask_for_hint(tab) == [earned]
  tab.click("Rub out the mark")
  expect hints(tab) == []
  for _ in 0..3 { tab.click("Ask for a hint") }
  expect hints(tab) == [recast_the_rain]
  expect not tab.bounding_box(css(".toasts")).overlaps(tab.bounding_box("Use the blue pencil"))
  tab.click("Use the blue pencil")
  expect tab.is_visible("Cut passage 1") and hints(tab) == [recast_the_rain]
}

test "a hint stays while it's being followed, and goes once the book changes or is left" {
  tab = open_book("bbbbrb", 6)
  tab.click("Ask for a hint")
  tab.click("The Rain")
  pick(tab, :reeve)
  expect hints(tab) == [recast_the_rain]
  recast(tab, :reeve)
  expect hints(tab) == []
  expect ask_for_hint(tab) == [earned]
  tab.back()
  expect hints(tab) == []
  expect ask_for_hint(tab) == [recast_the_rain]
  tab.forward()
  expect hints(tab) == []
  expect ask_for_hint(tab) == [earned]
  tab.click("Whose Side of the Bridge")
  expect hints(tab) == []
}

test "a hint lasts eight seconds, and its only button dismisses it" {
  tab = open_book("bbbbrb", 4, marks: "43")
  tab.click("Ask for a hint")
  wait(7.9s)
  expect hints(tab) == [earned] and tab.texts(css(".toast button")) == ["×"]
  wait(0.2s)
  expect hints(tab) == []
  tab.click("Ask for a hint")
  tab.click("Dismiss")
  expect hints(tab) == []
}

test "a hint stays for as long as the pointer rests on it" {
  tab = open_book("bbbbrb", 4)
  expect ask_for_hint(tab) == [recast_the_rain]
  tab.hover(css(".toast"))
  wait(12s)
  expect hints(tab) == [recast_the_rain]
  tab.hover(css("h1"))
  wait(9s)
  expect hints(tab) == []
}

// Whatever a player can do next. A move that the screen doesn't offer does nothing.
type Move = pause | turn | look | recast | pencil | back | forward | leave_or_enter

// How many steps Back and Forward can each take.
data History { behind: Int = 0, ahead: Int = 0 }

fn click_if_offered(tab: BrowserTab, selector: Str) {
  if tab.count(css(selector)) == 1 { tab.click(css(selector)) }
}

// `which` chooses among the pages, the witnesses or the commissions.
fn make(tab: BrowserTab, edit history: History, move: Move, which: Int) {
  address = tab.address()
  if move is :look | :recast and tab.count(css(".witnesses")) == 1 {
    pick(tab, Person.all[which % 5])
  }

  match move {
    :pause => wait(5s)
    :turn => click_if_offered(tab, "header nav a:nth-child({which % 7 + 1}):not([aria-current])")
    :look => {}
    :recast => click_if_offered(tab, ".give:enabled")
    :pencil => {
      click_if_offered(tab, ".blue-pencil button:enabled")
      click_if_offered(tab, ".cut")
    }
    :back => if history.behind > 0 { tab.back() }
    :forward => if history.ahead > 0 { tab.forward() }
    :leave_or_enter => click_if_offered(tab, "h1 a, .commissions li:nth-child({which % 6 + 1}) a")
  }

  if tab.address() == address { return }
  history = match move {
    :back => History { behind: history.behind - 1, ahead: history.ahead + 1 }
    :forward => History { behind: history.behind + 1, ahead: history.ahead - 1 }
    else => History { behind: history.behind + 1 }
  }
}

// The address has the village, the commission, the narrators and the marks, and then the page.
fn edition_in(tab: BrowserTab) -> Text { tab.address().cut_text("&page=").0 }

// What someone who had just opened this address would be told.
fn fresh_hint(address: Str) -> Text {
  stranger = open_tab(address, browser: "stranger")
  hint = ask_for_hint(stranger)[0]
  stranger.close()
  hint
}

test "the only hint is the last one asked for, for eight seconds or until the book changes" {
  set_time_limit(120s)
  var rng = random.new(each(0..4))
  tab = open_book("bbbbrb", 4, marks: "22.43")
  var history = History {}, shown = List<Text>(), age = 0s
  for _ in 0..40 {
    if rng.below(2) == 0 and tab.count(css(".brief")) == 1 {
      tab.click("Ask for a hint")
      shown = [fresh_hint(tab.address())]
      age = 0s
      expect hints(tab) == shown
    }

    edition = edition_in(tab)
    move = Move.all[rng.below(Move.all.size)]
    make(tab, edit history, move, rng.below(210))
    if move == :pause { age += 5s }
    if edition_in(tab) != edition or age >= 8s { shown = [] }
    expect hints(tab) == shown
  }
}
