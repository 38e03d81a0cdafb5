// The two ways to see a canvas: all of it from a distance, or one patch up close. A view holds only
// what it shows, so the code that draws one can't give away more.
import ./canvas { Canvas, Darkness, patch_size }

// From a distance, a square of `block` by `block` cells looks like one.
pub table Distance | block: Size {
  street           | 6
  doorway          | 4
  bench            | 3
  rope             | 2
  nose             | 1
}

pub table closer(distance: Distance) -> Distance? {
  :street  => :doorway
  :doorway => :bench
  :bench   => :rope
  :rope    => :nose
  :nose    => none
}

pub data Blur { distance: Distance, rows: List<List<Darkness>> }

// The total darkness of the cells that one cell of a distant view covers.
spec fn covered_total(picture: Canvas, block: Int, column: Int, row: Int) -> Int {
  range_list(row * block, (row + 1) * block)
    .sum(y => row_total(picture, y, column * block, (column + 1) * block))
}

spec fn row_total(picture: Canvas, y: Int, from: Int, to: Int) -> Int {
  range_list(from, to).sum(x => picture.cell(x, y))
}

// `shade` is the whole number that's nearest to total / count, or the darker one in a tie.
spec fn is_rounded_average(shade: Int, total: Int, count: Int) -> Bool {
  (2 * shade - 1) * count <= 2 * total < (2 * shade + 1) * count
}

pub spec fn is_blur_of(view: Blur, picture: Canvas) -> Bool {
  block = view.distance.block
  view.rows.size * block == picture.layout.height() and every row, shades in view.rows {
    shades.size * block == picture.layout.width() and every column, shade in shades {
      is_rounded_average(shade, covered_total(picture, block, column, row), block * block)
    }
  }
}

pub fn blur(picture: Canvas, distance: Distance) -> Blur {
  claim result.distance == distance and is_blur_of(result, picture)

  block = distance.block
  rows = List.filled_by(picture.layout.height() / block, row => {
    List.filled_by(picture.layout.width() / block, column => average(picture, block, column, row))
  })

  Blur { distance, rows }
}

fn average(picture: Canvas, block: Size, column: Int, row: Int) -> Darkness {
  require 1 <= block <= patch_size
  require 0 <= column < picture.layout.width() / block, 0 <= row < picture.layout.height() / block
  claim is_rounded_average(result, covered_total(picture, block, column, row), block * block)

  left = column * block
  top = row * block
  var total = 0
  for y in top..top + block {
    invariant total == range_list(top, y).sum(done => row_total(picture, done, left, left + block))

    spec above = total
    for x in left..left + block {
      invariant total == above + row_total(picture, y, left, x)

      total += picture.at(x, y)
    }
  }

  count = block * block
  (2 * total + count) / (2 * count)
}

pub const closeup_size = patch_size + 2

// A patch with a border of one cell around it. A cell is none if it's past the canvas's edge.
pub data Closeup { rows: List<List<Darkness?>> }

pub spec fn is_closeup_of(view: Closeup, picture: Canvas, patch: Int) -> Bool {
  view.rows.size == 14 and every row, cells in view.rows {
    cells.size == 14 and every column, cell in cells {
      x = picture.layout.left_of(patch) - 1 + column
      y = picture.layout.top_of(patch) - 1 + row
      if picture.layout.has_cell(x, y) {
        cell is some(shade) and shade == picture.cell(x, y)
      } else {
        cell is none
      }
    }
  }
}

pub fn closeup(picture: Canvas, patch: Int) -> Closeup {
  require 0 <= patch < picture.layout.patch_count()
  claim is_closeup_of(result, picture, patch)

  left = picture.layout.left_of(patch) - 1
  top = picture.layout.top_of(patch) - 1
  rows = List.filled_by(closeup_size, row => {
    List.filled_by(closeup_size, column => cell_at(picture, left + column, top + row))
  })

  Closeup { rows }
}

fn cell_at(picture: Canvas, x: Int, y: Int) -> Darkness? {
  if picture.layout.has_cell(x, y) { picture.at(x, y) } else { none }
}
