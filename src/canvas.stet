// The picture: square patches side by side, one for each painter, and the strokes that change them.

pub const patch_size = 12
pub const darkest = 8

// Blank paper is 0.
pub type Darkness = Int where 0 <= it <= darkest

pub table Ink | darkness: Darkness {
  light       | 4
  dark        | 8
}

// A cell of one patch, counted from its top left. There's no way to name another patch's cell.
pub type Offset = Int where 0 <= it < patch_size
pub data Spot { x: Offset, y: Offset }

pub fn spot_at(x: Int, y: Int) -> Spot? { Spot { x: try Offset.of(x), y: try Offset.of(y) } }

pub type Shape = line | box
pub data Stroke { ink: Ink, shape: Shape, from: Spot, to: Spot }

// A line covers every cell whose center is within half a cell of it, so it's the same when it's
// drawn backward or mirrored.
pub fn Stroke.covers(self, spot: Spot) -> Bool {
  is_in_box = is_between(spot.x, @from.x, @to.x) and is_between(spot.y, @from.y, @to.y)
  across = @to.x - @from.x
  down = @to.y - @from.y
  error = (spot.y - @from.y) * across - (spot.x - @from.x) * down
  match @shape {
    :box => is_in_box
    :line => is_in_box and 2 * error.abs() <= max(across.abs(), down.abs())
  }
}

fn is_between(n: Int, a: Int, b: Int) -> Bool { min(a, b) <= n <= max(a, b) }

// How the patches are arranged. They're numbered from 0, in reading order.
pub table Layout | across: Size | down: Size {
  two            | 2            | 1
  four           | 2            | 2
  six            | 3            | 2
}

pub fn Layout.patch_count(self) -> Int { @across * @down }
pub fn Layout.width(self) -> Int { @across * patch_size }
pub fn Layout.height(self) -> Int { @down * patch_size }

// The canvas's column and row at which a patch begins.
pub fn Layout.left_of(self, patch: Int) -> Int { patch % @across * patch_size }
pub fn Layout.top_of(self, patch: Int) -> Int { patch / @across * patch_size }

pub fn Layout.has_cell(self, x: Int, y: Int) -> Bool { 0 <= x < @width() and 0 <= y < @height() }

pub spec fn Layout.is_in_patch(self, patch: Int, x: Int, y: Int) -> Bool {
  x / patch_size + y / patch_size * @across == patch
}

pub type Canvas { pub readonly layout: Layout, rows: List<List<Darkness>> }
  claim @rows.size == @layout.height() and every row in @rows { row.size == @layout.width() }

pub fn Canvas.blank(layout: Layout) -> Canvas {
  Canvas { layout, rows: List.filled(layout.height(), List.filled(layout.width(), Darkness(0))) }
}

pub fn Canvas.at(self, x: Int, y: Int) -> Darkness {
  require @layout.has_cell(x, y)

  @rows[y][x]
}

// `at` for claims, which need a value everywhere.
pub spec fn Canvas.cell(self, x: Int, y: Int) -> Int {
  if 0 <= x < @layout.width() and 0 <= y < @layout.height() { @rows[y][x] } else { 0 }
}

pub spec fn Canvas.is_blank(self) -> Bool {
  every y in 0..@layout.height() {
    every x in 0..@layout.width() { @cell(x, y) == 0 }
  }
}

pub spec fn Canvas.has_same_patch(self, other: Canvas, patch: Int) -> Bool {
  @layout == other.layout and every y in 0..@layout.height() {
    every x in 0..@layout.width() {
      if @layout.is_in_patch(patch, x, y) { @cell(x, y) == other.cell(x, y) }
    }
  }
}

// What a cell of `before` should hold once a stroke has been laid on a patch.
pub spec fn painted_cell(before: Canvas, patch: Int, stroke: Stroke, x: Int, y: Int) -> Int {
  require before.layout.has_cell(x, y)

  spot = Spot { x: x % patch_size, y: y % patch_size }
  is_painted = before.layout.is_in_patch(patch, x, y) and stroke.covers(spot)
  if is_painted { stroke.ink.darkness } else { before.at(x, y) }
}

pub fn Canvas.paint(edit self, patch: Int, stroke: Stroke) {
  require 0 <= patch < @layout.patch_count()
  claim @layout == old @layout
  claim every y in 0..@layout.height() {
    every x in 0..@layout.width() { @at(x, y) == painted_cell(old self, patch, stroke, x, y) }
  }

  claim every other in 0..@layout.patch_count() {
    other == patch or @has_same_patch(old self, other)
  }

  left = @layout.left_of(patch)
  top = @layout.top_of(patch)
  @rows = List.filled_by(@layout.height(), y => List.filled_by(@layout.width(), x => {
    is_painted = spot_at(x - left, y - top) is some(spot) and stroke.covers(spot)
    if is_painted { stroke.ink.darkness } else { @at(x, y) }
  }))
}
