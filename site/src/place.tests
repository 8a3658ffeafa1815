import ./rules/edition { unmarked }

test "an address gives the village, the commission, the narrators and the page" {
  expect Place.parse("12", "twist", "brmfg", "2") == Place {
    number: 12,
    commission: :twist,
    edition: unmarked([:builder, :reeve, :miller, :ferryman, :girl]),
    page: 2,
  }
}

test "a mangled address still leads somewhere" {
  expect Place.parse("0", "glory", "", "-3") == Place {}
  expect Place.parse("1", "mercy", "bé", "").edition == unmarked([:builder])
  expect Place.parse("1", "mercy", "bxb", "7").page == 2
  expect Place.parse("1", "mercy", "gggggggg", "99").page == 7
}

test "no address skips a chapter" (village: Text, told: Text, page: Int) {
  place = Place.parse(village, "mercy", told, "{page}")
  expect 1 <= place.page <= place.edition.size + 1
}

test "a link leads back to the place that it was made from" (
  number: Number,
  commission: Commission,
  narrators: Narrators,
) {
  for page in 1..=narrators.size + 1 {
    place = Place { number, commission, edition: unmarked(narrators), page }
    link = "{place.href()}"
    ["?village", village, "commission", name, "told", told, "page", leaf] =
      link.replace("&", "=").split('=').list() else panic("a link has these four parts")
    expect Place.parse(village, name, told, leaf) == place
  }
}
