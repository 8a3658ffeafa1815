// The river chart, which shows what the reader thinks of each person.
import test_tabs { BoundingBox, css }
import ./playing { open_book, tell }

with test_tabs

test "the river shows each person's sympathy and suspicion" {
  tab = open_book("bbm", 4)
  expect tab.texts(css(".sympathy")) == ["+3", "0", "+2", "+3", "−1"]
  expect tab.texts(css(".suspicion")) == ["2", "0", "5", "5", "5"]
  expect tab.count(css(".favor")) == 0

  tell(tab, :builder)
  expect tab.texts(css(".sympathy")) == ["+4", "0", "+8", "+1", "−1"]
  expect tab.texts(css(".suspicion")) == ["2", "0", "4", "13 ← watched", "5"]
  expect tab.count(css(".favor")) == 1 and tab.count(css(".person-miller .favor")) == 1
  expect tab.attribute(css(".person-ferryman .bar"), "width") == "40"
  expect tab.count(css(".person-miller .walker[style*='276px']")) == 1
}

test "a suspect is watched until the reader has read of the fall, and blamed from then on" {
  tab = open_book("bbmb", 5)
  expect tab.texts(css(".person-ferryman .accusation")) == ["← watched"]
  tell(tab, :builder)
  expect tab.texts(css(".person-ferryman .accusation")) == ["← blamed"]
  expect tab.has_text(css(".verdict"), "I still think it was Jory.")
}

// In pixels. A box leaves out the ink of its outline, so it takes about 2 to see any gap.
fn gap(above: BoundingBox, below: BoundingBox) -> F64 { below.y - (above.y + above.height) }

test "Maren's chin is clear of Aldous's hat when they have the same sympathy" {
  set_time_limit(120s)
  tab = open_book("gmrfbb", 7, village: 7)
  expect tab.texts(css(".sympathy"))[..2] == ["+8", "+8"]
  for width in [1280, 390] {
    tab.resize(width, 800)
    faces = tab.bounding_boxes(css(".walker .drawn"))
    expect gap(faces[0], faces[1]) >= 5.0
  }
}

// A face only ever moves sideways, so lanes that are clear here are clear at any sympathy.
test "each face keeps to its own lane, with its number, whoever has the ring" {
  set_time_limit(120s)
  (told, favorite) = each(
    ("bbbbbb", "builder"),
    ("mfrbbb", "reeve"),
    ("mmfmmb", "miller"),
    ("ffbbmr", "ferryman"),
    ("fgrfbb", "girl"),
  )
  tab = open_book(told, 6, village: 7)
  expect tab.count(css(".person-{favorite} .favor")) == 1
  for width in [1280, 390] {
    tab.resize(width, 800)
    walkers = tab.bounding_boxes(css(".walker"))
    expect walkers.size == 5
    for i in 1..5 { expect gap(walkers[i - 1], walkers[i]) >= 2.0 }
  }
}
