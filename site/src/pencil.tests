// The blue pencil on the page. The rule itself is tested in rules/pencil.tests.
import test_tabs { BrowserTab, css }
import ./playing { chronicle_column, cut, download, open_book, pick, recast, strike, tell }
import ./rules/story { Person }

with test_tabs

fn marks_left(tab: BrowserTab) -> Text { tab.texts(css(".marks-left")).join("") }

// Making marks, and rubbing them out.

test "a cut closes up the chapter and leaves its gist ruled through, until Back undoes it" {
  tab = open_book("bbbbrb", 4)
  unmarked = tab.texts(css(".spread, .brief"))
  expect marks_left(tab) == "3 marks left"
  cut(tab, 3)
  expect tab.address().ends_with("told=bbbbrb&marks=43&page=4")
    and marks_left(tab) == "2 marks left"
  expect tab.count(css(".passage")) == 2 and tab.count(css(".vignette")) == 2
  expect tab.texts(css("del")) == ["Jory prised stones out of the pier"]
  expect tab.texts(css(".suspicion"))[3] == "2" and tab.count(css(".met")) == 2

  tab.reload()
  expect tab.texts(css("del")) == ["Jory prised stones out of the pier"]
  tab.back()
  expect tab.texts(css(".spread, .brief")) == unmarked and not tab.address().contains("marks")
}

test "with no marks left, a chapter can't be marked until one is rubbed out" {
  tab = open_book("bbbbr", 5, marks: "13.61.x.21r.22.33.43.51")
  expect marks_left(tab) == "0 marks left" and tab.is_disabled("Use the blue pencil")
  expect tab.is_visible("Chapters 2, 3 and 4 have them. Rub one out to use it here.")
  tab.click("The Piers")
  expect tab.has_text(css("#pencil-note"), "Cut (was passage 1)")
  tab.click("Rub out the mark")
  expect marks_left(tab) == "1 mark left" and tab.count(css("del")) == 0
  tab.click("The Fall")
  cut(tab, 1)
  expect tab.address().ends_with("told=bbbbr&marks=33.43.51&page=5")
}

test "a chapter can't be marked before it's told, or if it has only one passage" {
  tab = open_book("", 1, village: 3)
  expect marks_left(tab) == "3 marks left" and not tab.is_visible("Use the blue pencil")
  tell(tab, :reeve)
  expect tab.count(css(".passage")) == 1 and tab.is_disabled("Use the blue pencil")
  expect tab.is_visible("A chapter’s only passage can’t be struck.")
}

test "another draft is unmarked, and only giving it the chapter rubs that one mark out" {
  tab = open_book("bbbbrb", 4, marks: "33.43")
  marked = tab.texts(css(".spread"))
  pick(tab, :reeve)
  expect tab.count(css(".slip")) == 3 and tab.count(css("del")) == 0
  expect tab.address().contains("marks=33.43") and marks_left(tab) == "1 mark left"
  expect tab.is_visible("Recasting this chapter rubs out its mark.")
  pick(tab, :builder)
  expect tab.texts(css(".spread")) == marked

  recast(tab, :reeve)
  expect tab.address().ends_with("told=bbbrrb&marks=33&page=4") and tab.count(css(".passage")) == 3
}

test "a draft's slips follow the marks in the chapters before it" {
  tab = open_book("bbb", 4, marks: "33")
  expect tab.texts(css(".standing"))[0] == "Eyewitness · a revelation that wins sympathy"
  tell(tab, :builder)
  expect tab.address().ends_with("told=bbbb&marks=33&page=4")
}

test "the pencil works by keyboard alone, and keeps the focus" {
  set_time_limit(120s)
  tab = open_book("bbbbrb", 4)
  tab.press_in("Use the blue pencil", "enter")
  tab.press("escape")
  expect tab.is_focused("Use the blue pencil") and not tab.address().contains("marks")
  for key in ["enter", "down", "tab", "enter"] { tab.press(key) }
  expect tab.address().contains("marks=42") and tab.is_focused("Rub out the mark")
  expect tab.texts(css(".blue-pencil [role=status]"))
    == ["2 marks left Cut (was passage 2): Bess feeds the masons"]
  tab.press("enter")
  expect tab.is_focused("Use the blue pencil") and not tab.address().contains("marks")
}

test "leaving the dialog changes nothing, and it starts afresh the next time" {
  tab = open_book("bbbbrb", 4)
  strike(tab, 3)
  expect tab.texts(css(".cut")) == ["Cut passage 3"]
  tab.click("Leave it as it is")
  expect marks_left(tab) == "3 marks left" and not tab.address().contains("marks")
  expect tab.stored_keys(:local) == [] and tab.is_focused("Use the blue pencil")
  tab.click("Use the blue pencil")
  expect tab.texts(css(".cut")) == ["Cut passage 1"]
}

test "Back closes the pencil's dialog if it takes the chapter away" {
  tab = open_book("bbb", 4)
  tell(tab, :builder)
  tab.click("Use the blue pencil")
  expect tab.is_visible("Cut passage 1")
  tab.back()
  expect not tab.is_visible("Cut passage 1")
  tell(tab, :builder)
  expect not tab.is_visible("Cut passage 1")
}

fn slip_on(tab: BrowserTab, about: Person) -> Text {
  tab.texts(css("#answer-{about.name}")).join("")
}

test "each name shows its answer's slip, and the answer takes the struck passage's place" {
  tab = open_book("bbbbrb", 4)
  unmarked = tab.texts(css(".passage"))
  strike(tab, 1)
  expect slip_on(tab, :reeve) == "Aldous carries off the bridge chest Eyewitness · stirs suspicion"
  expect slip_on(tab, :builder) == "Maren burns her own drawings Own word · stirs suspicion"
  expect tab.attribute("Ask about Aldous", "aria-describedby") == "answer-reeve"
  expect tab.texts(css(".passage")) == unmarked and not tab.address().contains("marks")

  tab.click("Ask about Aldous")
  expect tab.address().ends_with("told=bbbbrb&marks=41r&page=4")
    and marks_left(tab) == "2 marks left"
  expect tab.texts(css(".passage"))[0].contains("wheeled the bridge fund’s chest")
  expect tab.texts(css(".passage"))[1..] == unmarked[1..]
  expect tab.texts(css("#pencil-note"))
    == ["Asked about Aldous, in place of passage 1: Bess keeps the wheel turning for a dead man"]

  tab.click("Rub out the mark")
  strike(tab, 3)
  tab.click("Ask about Maren")
  expect tab.address().contains("marks=43b")
  expect tab.texts(css(".passage"))[2].contains("I burned a roll of my drawings")
}

test "a narrator who is hiding something looks just like one who knows no more" {
  tab = open_book("mmmm", 4, commission: "twist", village: 6)
  strike(tab, 1)
  for about in [Person.reeve, :girl] {
    expect slip_on(tab, about) == "nothing more to tell"
    expect tab.is_disabled("Ask about {about.first_name}")
    expect tab.count(css("#answer-{about.name} *")) == 1
  }

  expect slip_on(tab, :ferryman).starts_with("Jory spits on the first stone")
  expect slip_on(tab, :ferryman).ends_with("chapter 2")
  tab.click("Ask about Jory")
  expect tab.texts(css(".remark"))[0] == "Yes, I read that in chapter 2."
}

// Jory's fourth opening is as short as any, and in village 6 he tells the scene with the longest
// gist. In village 18 it has a handover, so it's set closer, and yet it can still fit on two lines.
test "the pencil keeps clear of the notes and slips in the margin" {
  set_time_limit(120s)
  (village, told, marks) = each(
    (6, "bbbfb", ""),
    (6, "bbbfb", "43r"),
    (6, "bbbfb", "21.31.51"),
    (18, "bbgf", "42"),
    (18, "bbgm", ""),
  )
  tab = open_book(told, 4, village: village, marks: marks)
  for narrator in [Person.ferryman, :miller] {
    pick(tab, narrator)
    for width in [1400, 1280, 1000, 800, 650, 320] {
      tab.resize(width, 800)
      pencil = tab.bounding_box(css(".blue-pencil"))
      for other in tab.bounding_boxes(css(".note, .slip, .unread, hgroup, .opening")) {
        expect not pencil.overlaps(other)
      }
    }
  }
}

test "clicking about at random with the pencil in hand breaks nothing" {
  set_time_limit(120s)
  tab = open_book("gmrfgm", 3, marks: "21.41r")
  strike(tab, 3)
  tab.run_random_steps(40)
}

// What the page makes of an edition whose marks are already in its address.

// What "Your reader heard" says of the event with this gist.
fn heard(tab: BrowserTab, gist: Str) -> Text {
  tab.click("What really happened (spoilers)")
  row = chronicle_column(tab, 2).find(gist) else panic("it happened")
  chronicle_column(tab, 5)[row]
}

test "unmarked, the book surprises seven times and blames Jory" {
  tab = open_book("bbbbrb", 7)
  expect tab.count(css(".surprise")) == 7 and tab.texts(css(".stamp")) == ["Returned"]
  expect tab.texts(css(".suspicion")) == ["8", "2", "0", "10 ← blamed", "0"]
  expect tab.texts(css(".sympathy"))[1] == "−1"
  expect tab.has_text(css(".appendix"), "prised seven stones")
  expect heard(tab, "Jory prised stones out of the pier") == "Chapter 4"
}

test "a cut passage leaves no trace in the reader, the finished edition or its download" {
  tab = open_book("bbbbrb", 7, marks: "43")
  expect tab.count(css(".surprise")) == 6 and tab.count(css(".met")) == 2
  expect tab.texts(css(".suspicion")) == ["8 ← blamed", "2", "0", "2", "0"]
  expect tab.texts(css(".headline")) == ["“I blame Maren, and I forgive her”"]
  expect tab.count(css(".appendix .spread:nth-child(5) .vignette")) == 2
  expect tab.attribute(css(".appendix .spread:nth-child(5) .plate"), "aria-label")
    == "The Rain, as Maren tells it. Bess keeps the wheel turning for a dead man. Heard from Nell: Bess feeds the masons."

  file = download(tab)
  for shown in tab.texts(css(".passage, .remark")) { expect file.body.contains(shown) }
  for trace in [" prised", "Seven stones"] {
    expect not tab.screen().contains(trace) and not file.body.contains(trace)
  }

  expect heard(tab, "Jory prised stones out of the pier") == "Never"
}

test "with its first telling cut, a repeat gets the surprise" {
  tab = open_book("bbbbrb", 4, marks: "33")
  expect tab.texts(css(".remark"))[0].starts_with("So it was never only a wheel.")
  expect tab.count(css(".chapter > .line:nth-child(3) .surprise")) == 1
  tab.click("The Review")
  expect tab.count(css(".surprise")) == 7
  expect heard(tab, "Bess keeps the wheel turning for a dead man") == "Chapter 4"
}

test "the passages below a cut are renumbered, and worded for their new places" {
  tab = open_book("bbbbrb", 4, marks: "41")
  expect tab.texts(css(".passage[data-number='1']"))[0].starts_with("I have this from Nell")
  expect tab.texts(css(".passage[data-number='2']"))[0].starts_with("I noted another thing. Jory")
  expect tab.texts(css(".pin")) == ["1", "1", "2", "2"]
}

test "an answer is worded, drawn and judged like any passage" {
  unmarked = open_book("bbbbrb", 4).texts(css(".passage"))
  tab = open_book("bbbbrb", 4, marks: "41r")
  expect tab.texts(css(".passage"))[0].starts_with("I have an entry for September. ")
  expect tab.texts(css(".passage"))[1..] == unmarked[1..]
  expect tab.attribute(css(".vignette.person-reeve.slant-harsh .prop"), "data-prop") == "chest"
  expect tab.texts(css(".tally"))[0] == "Aldous: suspicion +5, sympathy −1"
  tab.click("The Review")
  expect tab.texts(css(".suspicion"))[1] == "7" and tab.texts(css(".sympathy"))[1] == "−2"
  expect heard(tab, "Aldous carries off the bridge chest") == "Chapter 4"
}
