import ./rules/editing { Narrators, unmarked }
import ./rules/pencil { Mark }
import ./rules/story { Chapter }

// Reads a query such as "?village=2&told=bb", as app.stet does.
fn place_at(link: Str) -> Place {
  parts = link.replace("?", "").split('&').list()
  query = Map.of(parts, part => ("{part.cut('=').0}", "{part.cut('=').1 else ""}"))
  Place.parse(Address {
    village: query.get("village") else "",
    commission: query.get("commission") else "",
    told: query.get("told") else "",
    marks: query.get("marks") else "",
    page: query.get("page") else "",
  })
}

test "an address gives the village, the commission, the narrators and the page" {
  expect place_at("?village=12&commission=twist&told=brmfg&page=2") == Place {
    number: 12,
    commission: :twist,
    edition: unmarked([:builder, :reeve, :miller, :ferryman, :girl]),
    page: 2,
  }
}

test "a mangled address still leads somewhere" {
  expect place_at("?village=0&commission=glory&told=&page=-3") == Place {}
  expect place_at("?village=1&commission=mercy&told=bé").edition == unmarked([:builder])
  expect place_at("?village=1&commission=mercy&told=bxb&page=7").page == 2
  expect place_at("?village=1&commission=mercy&told=gggggggg&page=99").page == 7
}

test "no address skips a chapter" (village: Text, told: Text, page: Int) {
  place = Place.parse(Address { village, commission: "mercy", told, page: "{page}" })
  expect 1 <= place.page <= place.edition.size + 1
}

test "a link leads back to the place that it was made from" (
  number: Number,
  commission: Commission,
  narrators: Narrators,
) {
  for page in 1..=narrators.size + 1 {
    place = Place { number, commission, edition: unmarked(narrators), page }
    link = "{place.href()}"
    ["?village", village, "commission", name, "told", told, "page", leaf] =
      link.replace("&", "=").split('=').list() else panic("a link has these four parts")
    expect Place.parse(Address { village, commission: name, told, page: leaf }) == place
  }
}

// The marks that are left of an address's, as the page would write them.
fn marks_kept(told: Str, marks: Str, village: Str = "1") -> Text {
  notation.write_marks(Place.parse(Address { village, told, marks }).edition)
}

test "an address's marks give the chapter, the passage and whom a question is about" {
  expect place_at("?told=bbbb&marks=33.41r").edition.map(choice => choice.mark)
    == [none, none, Mark { position: 2 }, Mark { position: 0, about: :reeve }]
  expect marks_kept("bbbb", "41r.33") == "33.41r"
}

test "marks are read from the left, and one that breaks a rule is skipped" {
  expect marks_kept("bbbbr", "13.61.x.21r.22.33.43.51") == "21.33.43"
  expect marks_kept("bbbbr", "51.43.33.21") == "33.43.51"
  expect marks_kept("r", "11.11b", village: "3") == ""
}

test "a malformed mark is skipped, and takes up neither its chapter nor one of the three" {
  entry =
    each("", "4", "40", "44", "03", "73", "41x", "41R", "41rr", "411", " 41", "+41", "4é", "r41")
  expect marks_kept("bbbbrb", "{entry}.21.33.42") == "21.33.42"
}

test "a link leads back to the marks that it was made from" (
  number: Number,
  narrators: Narrators,
  marks: List<(Chapter, Mark)>,
) {
  var edition = unmarked(narrators)
  for (chapter, mark) in marks {
    edition = editing.with_mark(edition, Village(number), chapter, mark)
  }

  place = Place { number, commission: :mercy, edition }
  link = "{place.href()}"
  expect link.contains("marks") == (editing.mark_count(edition) > 0)
  expect place_at(link) == place
}
