// Whether each screen fits its window, and what stays in view in a small one, where the faces and
// the foot of the page lie over the book.
import test_tabs { BoundingBox, BrowserTab, css, open_tab }
import ./notation { parse_narrators }
import ./playing { Save, open_book, pick, store_saves, strike, tell }
import ./rules/commission { Commission }
import ./rules/story { Person }

with test_tabs

fn scrolls_sideways(tab: BrowserTab) -> Bool { tab.overflows_horizontally(css("html")) }

fn page_height(tab: BrowserTab) -> F64 { tab.bounding_box(css("main")).height }

// Layout is in fractions of a pixel, and scrolling is in whole ones.
fn is_on_screen(box: BoundingBox, width: Int, height: Int) -> Bool {
  box.x >= 0.0
    and box.x + box.width <= F64(width)
    and box.y > -1.0
    and box.y + box.height < F64(height + 1)
}

// Each screen's height and width.

test "every screen fits a phone" {
  set_time_limit(120s)
  tab = open_tab("/")
  tab.resize(360, 740)
  expect not scrolls_sideways(tab)
  tab.visit("/?commission=twist&told=bbfbbf&page=1")
  expect not scrolls_sideways(tab)
  tab.click("The Review")
  expect not scrolls_sideways(tab)
  tab.click("What really happened (spoilers)")
  expect not scrolls_sideways(tab)
}

test "twelve editions each have a name and room of their own, on a phone too" {
  set_time_limit(120s)
  tab = open_tab("/")
  for (commission, start, last) in [
    ("mercy", "bbbrb", Person.builder),
    ("truth", "bbbbr", :girl),
    ("twist", "bbbrb", :ferryman),
    ("whitewash", "bbmrm", :girl),
    ("elegy", "bbbbm", :reeve),
    ("sensation", "bbgmr", :ferryman),
  ] {
    tab.visit("/?commission={commission}&told={start}")
    tell(tab, last)
    tab.visit("/?commission={commission}&told=fffff")
    tell(tab, :ferryman)
  }

  tab.visit("/")
  for title in tab.texts(css(".offer h3")) {
    expect tab.is_visible("{title}, earned") and tab.is_visible("{title}, returned")
  }

  tab.resize(1280, 800)
  expect page_height(tab) <= 800.0
  for width in [1280, 1000, 390, 320] {
    tab.resize(width, 800)
    links = tab.bounding_boxes(css(".finished a"))
    expect links.size == 12 and not scrolls_sideways(tab)
    for i, title in tab.bounding_boxes(css(".finished span")) {
      (earned, returned) = (links[2 * i], links[2 * i + 1])
      expect earned.y == returned.y and earned.height >= 24.0 and title.height <= earned.height
      expect title.x + title.width <= earned.x and earned.x + earned.width + 8.0 <= returned.x
    }
  }
}

test "six rows of marked editions fit a laptop's window, and a phone's width" {
  set_time_limit(120s)
  tab = open_tab("/")
  told = parse_narrators("gggggg")
  store_saves(tab, Commission.all, Save {
    winner: told,
    finished: told,
    finished_marks: "31.41.51",
  })

  tab.resize(1280, 800)
  expect tab.texts(css(".finished small")) == List.filled(6, "3 marks")
  expect page_height(tab) <= 800.0
  tab.resize(320, 800)
  expect not scrolls_sideways(tab)
}

test "terms that wait for the end don't push the book down a laptop's window" {
  set_time_limit(120s)
  tab = open_book("bbbrb", 5)
  tab.resize(1280, 800)
  top = tab.bounding_box(css(".spread")).y
  for commission in ["truth", "twist"] {
    tab.visit("/?commission={commission}&told=bbbrb&page=5")
    expect tab.is_visible("decided at the end") and tab.bounding_box(css(".spread")).y == top
  }
}

// A long chapter may run past the window, but the page with the chart mustn't be what does it.
test "the chart leaves the open book inside a 1280 by 800 window" {
  set_time_limit(120s)
  tab = open_book("b", 1, commission: "twist")
  tab.resize(1280, 800)
  expect page_height(tab) <= 800.0
  tab.visit("/?village=7&commission=twist&told=gmrfbb&page=7")
  spread = tab.bounding_box(css("main > .spread"))
  expect spread.y + spread.height <= 800.0
}

test "the pencil and a struck gist add nothing to the height of the open book" {
  set_time_limit(120s)
  tab = open_book("bbbf", 4, village: 6, marks: each("", "43", "43r"))
  tab.resize(1280, 800)
  expect tab.bounding_box(css(".chapter")).y == tab.bounding_box(css(".right-page")).y + 24.0
  expect page_height(tab) <= 800.0
}

test "an answer that's two lines longer than the struck passage still fits the window" {
  set_time_limit(120s)

  // After Bess's chapter, Jory's has a handover too. With both that and the answer, it may scroll.
  (told, marks) = each(("mmgffm", ""), ("mmgffm", "52b"), ("mmgmfm", ""))
  tab = open_book(told, 5, village: 563, marks: marks)
  tab.resize(1280, 800)
  expect page_height(tab) <= 800.0
}

test "on a phone, every button of the pencil can be reached and tapped" {
  set_time_limit(120s)
  tab = open_book("bbbbrb", 4)
  tab.resize(320, 640)
  strike(tab, 2)
  expect not tab.overflows_horizontally(css(".marking"))
  for box in tab.bounding_boxes(css(".marking button, .marking label, .blue-pencil button")) {
    expect box.height >= 40.0 and box.x >= 0.0 and box.x + box.width <= 320.0
  }

  tab.click("Ask about Nell")
  expect tab.address().contains("marks=42g") and not scrolls_sideways(tab)
}

// The foot of the page.

fn expect_foot_on_screen(tab: BrowserTab, width: Int, height: Int) {
  expect not tab.overflows_horizontally(css("html, footer, footer button"))
  buttons = tab.bounding_boxes(css("footer button"))
  expect buttons.size == 2 and not buttons[0].overlaps(buttons[1])
  for button in buttons { expect is_on_screen(button, width, height) }
}

test "on a small phone, both buttons at the foot are on the screen for all thirty drafts" {
  set_time_limit(120s)
  tab = open_book("bbbbrb", each(1..=6))
  tab.resize(320, 568)
  for narrator in Person.all {
    pick(tab, narrator)
    expect_foot_on_screen(tab, 320, 568)
  }
}

// Phones upright and on their sides, and each side of the widths at which the layout changes.
const windows = [
  (320, 480), (320, 568), (360, 640), (390, 844), (568, 320), (640, 576), (641, 576), (844, 390),
  (992, 576), (993, 576), (1280, 800),
]

// A commission's terms push the book down. Aldous has the longest name, and in these editions
// he may tell the chapter, tell it instead, and have told it.
test "in any window, both buttons at the foot are on the screen, whatever they say" {
  set_time_limit(120s)
  commission = each(Commission.all)
  tab = open_book("", 1)
  for told in ["bbbbr", "bbbbrb", "bbbbrr"] {
    tab.visit("/?commission={commission.name}&told={told}&page=6")
    pick(tab, :reeve)
    for (width, height) in windows {
      tab.resize(width, height)
      tab.scroll_by(css("footer"), 0.0, -9999.0)
      expect_foot_on_screen(tab, width, height)
    }
  }
}

// The focus.

// Goes round the page by Tab and back by Shift+Tab, expecting each button and link to be in view
// while it has the focus. Gives their names.
fn tab_through(tab: BrowserTab, width: Int, height: Int) -> List<Text> {
  focused = css("a:focus, button:focus")
  stops = tab.count(css("a[href], button:enabled:not([tabindex='-1']), [tabindex='0']"))
  var reached = List<Text>()
  for key in ["tab", "shift+tab"] {
    for _ in 0..=stops {
      tab.press(key)
      if tab.count(focused) == 0 { continue }
      reached.push(tab.name_of(focused))
      box = tab.bounding_box(focused)
      expect is_on_screen(box, width, height)

      // In a shorter window the faces scroll with the book, and pass under the foot.
      bars = if height >= 576 { "footer, .witnesses" } else { "footer" }
      other_bars = css(":is({bars}):not(:focus-within)")
      if tab.count(other_bars) == 0 { continue }
      for bar in tab.bounding_boxes(other_bars) { expect not box.overlaps(bar) }
    }
  }

  reached
}

test "in a narrow window, the pencil's button is in view when Tab reaches it" {
  set_time_limit(120s)
  (width, height) = each((390, 844), (600, 700))
  (told, chapter, marks, button) =
    each(("bbb", 3, "", "Use the blue pencil"), ("bbbbrb", 4, "43", "Rub out the mark"))
  tab = open_book(told, chapter, marks: marks)
  tab.resize(width, height)
  expect tab_through(tab, width, height).count(name => name == button) >= 2
}

test "in any window, each button and link of each screen is in view while it has the focus" {
  set_time_limit(120s)
  (width, height) = each(windows)
  tab = open_book("", 1)
  tab.resize(width, height)
  for address in [
    "/?commission=twist&told=bb&page=3",
    "/?commission=mercy&told=bbbbrb&page=6",
    "/?commission=twist&told=bbbbrb&marks=41r&page=4",
    "/?commission=twist&told=bbbbrb&page=7",
    "/?village=3",
  ] {
    tab.visit(address)
    expect tab_through(tab, width, height).size >= 10
  }
}
