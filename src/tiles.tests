// A slow model of the folded sheet, which knows nothing of faces, placements or the mesh. The
// diagonals cut each square into four tiles. It goes from tile to tile, and lays each beside the
// last, or on top of it if there's a crease between them.
import ./grid { Point }
import ./samples { Drawn }

// The center of a square, and the two ends of one of its sides.
pub data Tile { center: Point, a: Point, b: Point }

pub fn Tile.corners(self) -> List<Point> { [@center, @a, @b] }

// Returns a spot inside the tile, in eighths of a square.
pub fn Tile.spot(self) -> Point {
  Point { x: 2 * @center.x + @a.x + @b.x, y: 2 * @center.y + @a.y + @b.y }
}

// Returns each side, and the tile that lies across it.
pub fn Tile.neighbors(self) -> List<(Point, Point, Tile)> {
  [
    (@a, @b, Tile { ..self, center: opposite(@center, @a, @b) }),
    (@center, @b, Tile { ..self, a: opposite(@a, @center, @center) }),
    (@center, @a, Tile { ..self, b: opposite(@b, @center, @center) }),
  ]
}

// Turns the point half way around the middle of the other two.
fn opposite(point: Point, p: Point, q: Point) -> Point {
  Point { x: p.x + q.x - point.x, y: p.y + q.y - point.y }
}

pub fn Tile.is_clockwise(self) -> Bool {
  (@a.x - @center.x) * (@b.y - @center.y) > (@a.y - @center.y) * (@b.x - @center.x)
}

// `landings` says where each tile of the sheet lands.
pub data Folding { landings: Map<Tile, Tile> }

// Returns none if two routes put a tile in different places.
pub fn fold(drawn: Drawn) -> Folding? {
  marks = samples.marks_by_step(drawn.lines)
  first = Tile { center: Point { x: 1, y: 1 }, a: Point { x: 0, y: 0 }, b: Point { x: 2, y: 0 } }
  var landings = Map.of_pairs([(first, first)]), waiting: List<(Tile, Tile)> = [(first, first)]
  while waiting.pop() is some((tile, landed)) {
    for side, (from, to, next) in tile.neighbors() {
      if not (0 < next.center.x < 2 * drawn.width and 0 < next.center.y < 2 * drawn.height) {
        continue
      }

      is_creased = marks.has((from, samples.heading_between(from, to)))
      next_landed = if is_creased { landed } else { landed.neighbors()[side].2 }
      if not landings.has(next) { waiting.push((next, next_landed)) }
      if landings.get_or_insert(next, next_landed) != next_landed { return none }
    }
  }

  Folding { landings }
}

// Takes a corner or a center of a square.
pub fn Folding.landing_of(self, point: Point) -> Point {
  for tile, landed in @landings {
    if tile.corners().find(point) is some(corner) { return landed.corners()[corner] }
  }

  panic("the point isn't on the sheet")
}

// Returns the top left and the bottom right of the box around the folded paper.
pub fn Folding.bounds(self) -> (Point, Point) {
  corners = @landings.values().flat_map(tile => tile.corners())
  xs = corners.map(corner => corner.x).sorted()
  ys = corners.map(corner => corner.y).sorted()
  (Point { x: xs[0], y: ys[0] }, Point { x: xs[xs.size - 1], y: ys[ys.size - 1] })
}
