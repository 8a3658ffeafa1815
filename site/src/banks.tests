import test_tabs { BoundingBox, css }
import ./playing { open_book }

with test_tabs

// In pixels. A box leaves out the ink of its outline, so it takes about 2 to see any gap.
fn gap(above: BoundingBox, below: BoundingBox) -> F64 { below.y - (above.y + above.height) }

test "Maren's chin is clear of Aldous's hat when they have the same sympathy" {
  set_time_limit(120s)
  tab = open_book("gmrfbb", 7, village: 7)
  expect tab.texts(css(".sympathy"))[..2] == ["+8", "+8"]
  for width in [1280, 390] {
    tab.resize(width, 800)
    faces = tab.bounding_boxes(css(".walker .drawn"))
    expect gap(faces[0], faces[1]) >= 5.0
  }
}
