// Tests whether the paper around one point inside the sheet folds flat.
import ./grid { Heading }
import ./pattern { Direction }

// A crease that leaves the point. A star is all of a point's rays, in clockwise order.
pub data Ray { heading: Heading, direction: Direction? }

// Why a point can't fold flat, whatever its neighbors do.
pub type Flaw =
  | loose_end
  | odd_count(creases: Int)
  // Every other wedge adds up to `degrees`, where it should be 180.
  | uneven_wedges(degrees: Int)
  | unbalanced(mountains: Int, valleys: Int)
  | trapped_wedge
  // Every choice for the unmarked creases fails.
  | no_choice

// The paper from a crease to the next one clockwise. `direction` is the first crease's.
data Wedge { degrees: Int, direction: Direction }

// Returns the angle from each ray to the next, in degrees.
pub fn angles(star: [Ray]) -> List<Int> {
  List.filled_by(star.size, i => {
    next = if i + 1 < star.size { star[i + 1].heading } else { star[0].heading + 8 }
    45 * (next - star[i].heading)
  })
}

// A flaw in the angles can't be mended by any directions, and leaves no folded position.
pub fn flaw_in_angles(star: [Ray]) -> Flaw? {
  require not star.is_empty()

  if star.size == 1 { return :loose_end }
  if star.size % 2 == 1 { return :odd_count(star.size) }

  degrees = angles(star)
  var alternate = 0
  for i in 0..star.size by 2 { alternate += degrees[i] }
  if alternate == 180 { none } else { :uneven_wedges(alternate) }
}

// How many more mountains there are than valleys.
pub spec fn excess_of(star: [Ray]) -> Int { star.sum(ray => weight(ray.direction)) }

pub spec fn weight(direction: Direction?) -> Int {
  if direction == :mountain { 1 } else if direction == :valley { -1 } else { 0 }
}

// Returns none if the star folds flat, with some choice for its unmarked creases.
pub fn flaw(star: [Ray]) -> Flaw? {
  claim if result is none and every ray in star { ray.direction is not none } {
    excess_of(star).abs() == 2
  }

  if flaw_in_angles(star) is some(found) { return found }
  if can_finish(star, angles(star), []) { return none }
  if star.any(ray => ray.direction is none) { return :no_choice }

  mountains = star.count(ray => ray.direction == :mountain)
  valleys = star.size - mountains
  if (mountains - valleys).abs() == 2 { :trapped_wedge } else { :unbalanced(mountains, valleys) }
}

// Tries each direction that's open to the rays after those that are `chosen`.
fn can_finish(star: [Ray], degrees: [Int], chosen: [Wedge]) -> Bool {
  claim if result and chosen.size <= star.size and every ray in star { ray.direction is not none } {
    (excess(chosen) + excess_of(star[chosen.size..])).abs() == 2
  }

  ray = star.get(chosen.size) else return folds_flat(chosen)
  Direction.all.any(direction => {
    (ray.direction is none or ray.direction == direction)
      and can_finish(star, degrees, chosen + [Wedge { degrees: degrees[chosen.size], direction }])
  })
}

// How many more mountains there are than valleys.
spec fn excess(wedges: [Wedge]) -> Int {
  wedges.sum(wedge => if wedge.direction == :mountain { 1 } else { -1 })
}

// A smallest wedge that lies between a mountain and a valley can be pleated away, which leaves a
// narrower cone. The paper folds flat just when that ends with a cone that's folded in half.
fn folds_flat(take wedges: List<Wedge>) -> Bool {
  // No point passes unless it obeys Maekawa's theorem.
  claim if result { excess(old wedges).abs() == 2 }

  while wedges.size > 2 {
    invariant excess(wedges) == excess(old wedges)

    at = find_pleat(wedges) else return false
    wedges = without_pleat(wedges, at)
  }

  wedges is [first, second] and first == second
}

fn find_pleat(wedges: [Wedge]) -> Size? {
  claim if result is some(at) {
    at < wedges.size and wedges[at].direction != wedges[(at + 1) % wedges.size].direction
  }

  for at, wedge in wedges {
    next = wedges[(at + 1) % wedges.size]
    is_smallest = wedges.all(other => wedge.degrees <= other.degrees)
    if is_smallest and wedge.direction != next.direction { return at }
  }

  none
}

// Merges the wedge at `at` with its two neighbors.
fn without_pleat(wedges: [Wedge], at: Size) -> List<Wedge> {
  require at < wedges.size, wedges.size > 2
  claim if wedges[at].direction != wedges[(at + 1) % wedges.size].direction {
    excess(result) == excess(wedges)
  }

  first = if at == 0 { wedges.size - 1 } else { at - 1 }
  ring = wedges[first..] + wedges[..first]
  [Wedge { ..ring[0], degrees: ring[0].degrees - ring[1].degrees + ring[2].degrees }] + ring[3..]
}
