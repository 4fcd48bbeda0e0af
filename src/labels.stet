// Finds room inside the plot for names, clear of the marks and of each other.
import ./frame { Position }

const label_height = 13.0
const mark_radius = 5.0
const clear_of_mark = 8  // This is more than the radius and one tile.
const tile = 2.0         // The size of the squares by which taken space is tracked.
const tiles = (frame.side / tile).to_int() else panic("the plot is a whole number of tiles")

// The places to try, nearest first, as a gap in pixels and a direction.
const gaps = [9, 15, 24, 40]

const directions = [
  (1.0, 0.0),
  (-1.0, 0.0),
  (0.0, -1.0),
  (0.0, 1.0),
  (1.0, -1.0),
  (-1.0, -1.0),
  (1.0, 1.0),
  (-1.0, 1.0),
]

data Area { center: Position, width: F64, height: F64 }

// `anchor` is the point of the label's area that faces its mark, where a line from the mark ends.
pub data Placement { center: Position, anchor: Position }

pub type Space { is_taken: List<Bool> }

pub fn Space.new(marks: [Position]) -> Space {
  var space = Space { is_taken: List.filled(tiles * tiles, false) }
  for center in marks {
    space.occupy(Area { center, width: 2.0 * mark_radius, height: 2.0 * mark_radius })
  }

  space
}

// A mark at the edge hangs over it, so tiles are clamped to the plot.
fn tile_of(offset: F64) -> Int { (offset / tile).floor().to_int_clamped(0, tiles - 1) }

// Returns the first and last column, and the first and last row, of the tiles that it touches.
fn Area.tile_span(self) -> (Int, Int, Int, Int) {
  (x, y) = (@center.x - frame.left, @center.y - frame.top)
  (dx, dy) = (@width / 2.0, @height / 2.0)
  (tile_of(x - dx), tile_of(x + dx), tile_of(y - dy), tile_of(y + dy))
}

fn Area.is_in_frame(self) -> Bool {
  frame.left + @width / 2.0 <= @center.x <= frame.right - @width / 2.0
    and frame.top + @height / 2.0 <= @center.y <= frame.bottom - @height / 2.0
}

fn Space.occupy(edit self, area: Area) {
  (left, right, top, bottom) = area.tile_span()
  for row in top..=bottom {
    for column in left..=right { @is_taken[row * tiles + column] = true }
  }
}

fn Space.is_free(self, area: Area) -> Bool {
  (left, right, top, bottom) = area.tile_span()
  for row in top..=bottom {
    if @is_taken[row * tiles + left..row * tiles + right + 1].has(true) { return false }
  }

  true
}

// Returns the points of a line that leads away from a mark, starting outside the mark's own tiles.
fn leader_points(mark: Position, dx: F64, dy: F64, gap: Int) -> List<Area> {
  var points = List<Area>()
  for step in clear_of_mark..gap {
    center = Position { x: mark.x + dx * F64(step), y: mark.y + dy * F64(step) }
    points.push(Area { center, width: 0.0, height: 0.0 })
  }

  points
}

// Takes the nearest free place for a label of this width, or returns none if there's no room. The
// line to it has to be free too, or the name could seem to be another mark's.
pub fn Space.place(edit self, mark: Position, width: F64) -> Placement? {
  for gap in gaps {
    for (dx, dy) in directions {
      anchor = Position { x: mark.x + dx * F64(gap), y: mark.y + dy * F64(gap) }
      center = Position { x: anchor.x + dx * width / 2.0, y: anchor.y + dy * label_height / 2.0 }
      area = Area { center, width, height: label_height }
      if not area.is_in_frame() or not @is_free(area) { continue }
      leader = leader_points(mark, dx, dy, gap)
      if not leader.all(point => @is_free(point)) { continue }

      @occupy(area)
      for point in leader { @occupy(point) }
      return Placement { center, anchor }
    }
  }

  none
}
