import ./canvas { Ink, Layout, Offset, Spot, Stroke }

fn box(ink: Ink, x1: Offset, y1: Offset, x2: Offset, y2: Offset) -> Stroke {
  Stroke { ink, shape: :box, from: Spot { x: x1, y: y1 }, to: Spot { x: x2, y: y2 } }
}

test "a half rounds to the darker shade, and less than a half to the lighter" {
  var picture = Canvas.blank(:two)
  picture.paint(0, box(:dark, 0, 0, 0, 0))
  picture.paint(0, box(:light, 4, 0, 4, 0))
  picture.paint(0, box(:dark, 8, 0, 10, 0))
  expect blur(picture, :doorway).rows[0] == [1, 0, 2, 0, 0, 0]  // 8/16, 4/16 and 24/16
}

test "paint doesn't bleed into a block that doesn't cover it" {
  var picture = Canvas.blank(:four)
  picture.paint(3, box(:dark, 0, 0, 5, 5))
  expect blur(picture, :street).rows == [[0, 0, 0, 0], [0, 0, 0, 0], [0, 0, 8, 0], [0, 0, 0, 0]]
}

test "a painter sees one cell into each neighbor, and nothing past the edge" {
  var picture = Canvas.blank(:four)
  picture.paint(1, box(:light, 0, 0, 0, 11))
  picture.paint(1, box(:dark, 1, 0, 11, 11))
  picture.paint(3, box(:dark, 0, 0, 0, 0))
  rows = closeup(picture, 0).rows
  expect rows[0].all(cell => cell is none) and rows.all(row => row[0] is none)
  expect rows[1..13].all(row => row[13] == 4 and row[1..13].all(cell => cell == 0))
  expect rows[13][13] == 8
}
