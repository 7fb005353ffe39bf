// A slow model of stacked paper: each fold keeps its mark, no face passes through a fold, folds
// that land on each other nest or lie apart, and two faces keep one order wherever they overlap. It
// knows nothing of the program's shapes or folds. It looks at each tile that paper lands on, and at
// what each layer does at that tile's three sides.
import ./grid { Point }
import ./samples { Drawn }
import ./tiles { Tile }

// What a face does at a side of a tile. A fold has the other face, and its mark if there's one.
type Ending = goes_on | stops | folds(onto: Int, is_valley: Bool?)

data Layer { is_face_up: Bool, endings: List<Ending> }

// `places` has the faces that land on each tile, under a spot inside that tile.
pub data Paper { places: Map<Point, Map<Int, Layer>> }

// `outlines` are the faces on the flat sheet, which only give them their numbers.
pub fn Paper.new(drawn: Drawn, outlines: [List<Point>]) -> Paper {
  folding = tiles.fold(drawn) else panic("the angles are sound")
  marks = samples.marks_by_step(drawn.lines)
  var places = Map<Point, Map<Int, Layer>>()
  for tile, landed in folding.landings {
    var endings = tile.neighbors().map(((from, to, next)) => {
      if not folding.landings.has(next) { return Ending.stops }
      written = marks.get((from, samples.heading_between(from, to))) else return Ending.goes_on
      is_valley = if written.has("V") {
        some(true)
      } else if written.has("M") {
        false
      } else {
        none
      }

      Ending.folds(face_of(outlines, next), is_valley)
    })

    // The layers of one place have to list its sides in the same order.
    if not landed.is_clockwise() { endings.swap(1, 2) }
    layer = Layer { is_face_up: tile.is_clockwise() == landed.is_clockwise(), endings }
    places.get_or_insert(landed.spot(), Map())[face_of(outlines, tile)] = layer
  }

  Paper { places }
}

fn face_of(outlines: [List<Point>], tile: Tile) -> Int {
  outlines.find_where(outline => samples.holds(outline, tile.spot())) else panic("it's on a face")
}

// `pile` has some of the place's faces, from the bottom up, and the others are cut away.
fn is_sound(layers: Map<Int, Layer>, pile: [Int]) -> Bool {
  for height, face in pile {
    for side, ending in layers[face].endings {
      :folds(onto, is_valley) = ending else continue
      top = pile.find(onto) else continue
      if top < height { continue }
      if is_valley is some(mark) and mark != layers[face].is_face_up { return false }

      for inner in pile[height + 1..top] {
        escapes = match layers[inner].endings[side] {
          :goes_on => true
          :stops => false
          :folds(partner, _) => pile.find(partner) is some(at) and not (height < at < top)
        }

        if escapes { return false }
      }
    }
  }

  true
}

fn agree(a: [Int], b: [Int]) -> Bool {
  a.filter(face => b.has(face)) == b.filter(face => a.has(face))
}

// Takes a pile for each place.
pub fn Paper.is_stacked(self, piles: [List<Int>]) -> Bool {
  for at, layers in @places.values() {
    if piles[at].sorted() != layers.keys().sorted() or not is_sound(layers, piles[at]) {
      return false
    }
  }

  piles.all(a => piles.all(b => agree(a, b)))
}

// Takes each different pile once, as `faces` lists them.
pub fn Paper.is_stacked_as(self, listed: [List<Int>]) -> Bool {
  piles = @places.values().filter_map(layers => {
    copy listed.first_where(pile => pile.sorted() == layers.keys().sorted())
  })

  piles.size == @places.size and @is_stacked(piles) and Set.of(piles).keys().sorted() == listed
}

// Tries every height for each face of the group, in every place, with the other faces cut away.
pub fn Paper.can_stack(self, group: [Int]) -> Bool {
  var places = List<Map<Int, Layer>>()
  for _, layers in @places { places.push_unique(layers) }
  places.sort_by(layers => -layers.size)

  var turns = List<(Int, Int)>()
  for face in group {
    for place, layers in places {
      if layers.has(face) { turns.push((face, place)) }
    }
  }

  var piles = List.filled(places.size, List<Int>())
  can_finish(places, edit piles, turns)
}

fn can_finish(places: [Map<Int, Layer>], edit piles: List<List<Int>>, turns: [(Int, Int)]) -> Bool {
  (face, place) = turns.first() else return true
  for height in 0..=piles[place].size {
    piles[place].insert(height, face)
    is_possible =
      is_sound(places[place], piles[place]) and piles.all(other => agree(other, piles[place]))
    if is_possible and can_finish(places, edit piles, turns[1..]) { return true }
    piles[place].remove(height)
  }

  false
}
