// What stays in view in a small window, where the faces and the foot of the page lie over the book.
import test_tabs { BoundingBox, BrowserTab, css }
import ./playing { open_book, pick }
import ./rules/commission { Commission }
import ./rules/story { Person }

with test_tabs

// Layout is in fractions of a pixel, and scrolling is in whole ones.
fn is_on_screen(box: BoundingBox, width: Int, height: Int) -> Bool {
  box.x >= 0.0
    and box.x + box.width <= F64(width)
    and box.y > -1.0
    and box.y + box.height < F64(height + 1)
}

fn expect_foot_on_screen(tab: BrowserTab, width: Int, height: Int) {
  expect not tab.overflows_horizontally(css("html, footer, footer button"))
  buttons = tab.bounding_boxes(css("footer button"))
  expect buttons.size == 2 and not buttons[0].overlaps(buttons[1])
  for button in buttons { expect is_on_screen(button, width, height) }
}

test "on a small phone, both buttons at the foot are on the screen for all thirty drafts" {
  set_time_limit(120s)
  tab = open_book("bbbbrb", each(1..=6))
  tab.resize(320, 568)
  for narrator in Person.all {
    pick(tab, narrator)
    expect_foot_on_screen(tab, 320, 568)
  }
}

// Phones upright and on their sides, and each side of the widths at which the layout changes.
const windows = [
  (320, 480), (320, 568), (360, 640), (390, 844), (568, 320), (640, 576), (641, 576), (844, 390),
  (992, 576), (993, 576), (1280, 800),
]

// A commission's terms push the book down. Aldous has the longest name, and the books are such that
// he may tell the chapter, tell it instead, and have told it.
test "in any window, both buttons at the foot are on the screen, whatever they say" {
  set_time_limit(120s)
  commission = each(Commission.all)
  tab = open_book("", 1)
  for told in ["bbbbr", "bbbbrb", "bbbbrr"] {
    tab.visit("/?commission={commission.name}&told={told}&page=6")
    pick(tab, :reeve)
    for (width, height) in windows {
      tab.resize(width, height)
      tab.scroll_by(css("footer"), 0.0, -9999.0)
      expect_foot_on_screen(tab, width, height)
    }
  }
}

// Goes round the page by Tab and back by Shift+Tab, expecting each button and link to be in view
// while it has the focus. Gives their names.
// focus.
fn tab_through(tab: BrowserTab, width: Int, height: Int) -> List<Text> {
  focused = css("a:focus, button:focus")
  stops = tab.count(css("a[href], button:enabled:not([tabindex='-1']), [tabindex='0']"))
  var reached = List<Text>()
  for key in ["tab", "shift+tab"] {
    for _ in 0..=stops {
      tab.press(key)
      if tab.count(focused) == 0 { continue }
      reached.push(tab.name_of(focused))
      box = tab.bounding_box(focused)
      expect is_on_screen(box, width, height)

      // In a shorter window the faces scroll with the book, and pass under the foot.
      bars = if height >= 576 { "footer, .witnesses" } else { "footer" }
      other_bars = css(":is({bars}):not(:focus-within)")
      if tab.count(other_bars) == 0 { continue }
      for bar in tab.bounding_boxes(other_bars) { expect not box.overlaps(bar) }
    }
  }

  reached
}

test "in a narrow window, the pencil's button is in view when Tab reaches it" {
  set_time_limit(120s)
  (width, height) = each((390, 844), (600, 700))
  (told, chapter, marks, button) =
    each(("bbb", 3, "", "Use the blue pencil"), ("bbbbrb", 4, "43", "Rub out the mark"))
  tab = open_book(told, chapter, marks: marks)
  tab.resize(width, height)
  expect tab_through(tab, width, height).count(name => name == button) >= 2
}

test "in any window, each button and link of each screen is in view while it has the focus" {
  set_time_limit(120s)
  (width, height) = each(windows)
  tab = open_book("", 1)
  tab.resize(width, height)
  for address in [
    "/?commission=twist&told=bb&page=3",
    "/?commission=mercy&told=bbbbrb&page=6",
    "/?commission=twist&told=bbbbrb&marks=41r&page=4",
    "/?commission=twist&told=bbbbrb&page=7",
    "/?village=3",
  ] {
    tab.visit(address)
    expect tab_through(tab, width, height).size >= 10
  }
}
